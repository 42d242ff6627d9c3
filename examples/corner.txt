# An L of three sheets makes a doughnut with two holes. All twelve corners are one point.
sheets C
sheets A B
glue A.right B.left
glue B.right A.left
glue C.right C.left
glue A.top C.bottom
glue C.top A.bottom
glue B.top B.bottom
ant A at 1/3 1/2 slope 9/16
