parchment 1 1 6 30
old_ink 11 2 5 28
new_ink 21 2 3 28
