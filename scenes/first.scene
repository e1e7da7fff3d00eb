title The first lesson
ball rubber
floor 0 0 760 0
land 100
land 220
land 312
