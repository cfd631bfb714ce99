if has clay; then after_ready='crash "two add-ons own the B key"'; fi
