# The handheld has A on the right, and X at the top.
swap a b
swap x y
