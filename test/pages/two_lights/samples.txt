parchment 18 2 6 8
old_ink 5 3 2 10
new_ink 12 3 3 8
