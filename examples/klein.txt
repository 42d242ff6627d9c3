# The doughnut's walk with one seam twisted, which makes it twice as long.
sheets A
glue A.right A.left twist
glue A.top A.bottom
ant A at 1/4 1/3 slope 2/3
