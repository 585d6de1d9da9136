# An L-shaped wall, a square panel across a seam from it, and a sliver along the floor.
v 0 0 0
v 2 0 0
v 2 0 1
v 1 0 1
v 1 0 2
v 0 0 2
v 2 0 2
v 1 0 -0.0002
vt 0 0
vt 0.5 0
vt 0.5 0.25
vt 0.25 0.25
vt 0.25 0.5
vt 0 0.5
vt 0.75 0.75
vt 1 0.75
vt 1 1
vt 0.75 1
vt 0.25 0
usemtl east_wall
f 1/1 2/2 3/3 4/4 5/5 6/6
f 4/7 3/8 7/9 5/10
f 1/1 8/11 2/2
