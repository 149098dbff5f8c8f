# The plate of bracket.job, with its two upright seams to be welded uphill.
start 0 0 200

seam 100 50 0   100 350 0
seam 400 50 0   400 350 0
seam 110 50 0   110 350 0
seam 410 50 0   410 350 0
oneway 100 50 0   100 50 80
oneway 410 50 0   410 50 80
