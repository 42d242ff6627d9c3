# Three times around one way, and twice around the other.
sheets A
glue A.right A.left
glue A.top A.bottom
ant A at 1/4 1/3 slope 2/3
