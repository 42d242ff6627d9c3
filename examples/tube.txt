# The ant spirals up a tube until it runs out of paper.
sheets A B
glue A.right B.left
glue B.right A.left
ant A at 1/4 1/5 slope 1/4
