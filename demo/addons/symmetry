# This add-on works.
