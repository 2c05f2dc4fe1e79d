parchment 0 0 6 8
old_ink 8 2 2 12
new_ink 14 2 2 12
