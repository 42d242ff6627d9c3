# Down the middle of a one-sided band. After one lap the ant is back, but mirrored.
sheets A
glue A.right A.left twist
ant A at 1/3 1/2 slope 0
