title Down the steps and over the fence
ball rubber
start 10 250

floor 0,90 90,90 90,60 170,60 170,30 250,30 250,0 860,0
wall 362,0 362,92   # the fence

land 60
land 200
land 305
land 425
