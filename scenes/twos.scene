title On twos
on twos
ball tennis
start 10 200

floor 0,0 640,0

# The first contact is on an even frame, so the drawing before it shows for just one.
land 100 frame 16
land 220
land 310
