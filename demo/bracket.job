# A base plate with two ribs, in millimeters. Each rib has a fillet on both sides and a short
# upright seam. The seams are listed as they were drawn, all in the same direction.
start 0 0 200

seam 100 50 0   100 350 0
seam 400 50 0   400 350 0
seam 110 50 0   110 350 0
seam 410 50 0   410 350 0
seam 100 50 0   100 50 80
seam 410 50 0   410 50 80
