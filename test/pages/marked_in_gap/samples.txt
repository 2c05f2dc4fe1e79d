parchment 1 1 6 30
old_ink 24 1 1 13
new_ink 21 2 3 28
