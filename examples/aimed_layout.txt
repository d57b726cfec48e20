# Only the handheld's own pad has X at the top.
for 19000000010000000100000001010000
swap x y

# Microsoft's pads keep their A.
for all except vendor:045e
swap a b
