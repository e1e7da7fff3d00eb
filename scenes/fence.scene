title Over the fence
ball rubber
floor 0,0 800,0
wall 160,0 160,100   # the fence
land 100
land 220
land 320
