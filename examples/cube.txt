# A path that visits all six faces of a cube.
sheets front east back
sheets west lid base
glue front.right east.left
glue east.right back.left
glue back.right west.left
glue west.right front.left
glue front.top lid.bottom
glue east.top lid.right
glue back.top lid.top
glue west.top lid.left
glue front.bottom base.top
glue east.bottom base.right
glue back.bottom base.bottom
glue west.bottom base.left
ant front at 1/4 3/4 slope 1
