job monday

# Two workers record matches, and a third watches the region's totals.
ann: add eu.matches 1; max eu.peak 87; worst eu.slow 87 match-1
bob: add eu.matches 1; max eu.peak 95; worst eu.slow 95 match-2
ann: add eu.matches 1; max eu.peak 40; worst eu.slow 40 match-3
cat: get eu.matches; get eu.peak
