title On the beat, and under the beam
ball superball
start 10 190

floor 0,0 1000,0
wall 430,95 430,240   # the beam, which only a pinned arc can pass under

# There's a beat every 12 frames.
land 100 frame 13
land 235
land 360 frame 61
land 500 frame 73
