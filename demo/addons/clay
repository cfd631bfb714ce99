# This add-on works, but glaze clashes with it.
