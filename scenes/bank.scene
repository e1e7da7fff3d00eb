title Off the table and back from the wall
ball superball
radius 7
start 20 200

floor -260,0 300,0
floor 40,75 150,75   # the table
wall 300,0 300,220

land 105
land 300 120
land 235
