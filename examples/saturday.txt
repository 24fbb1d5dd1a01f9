job saturday

# Three workers record matches, and a fourth watches one region's totals.
ann: add eu.matches 1; tally eu.lag 87; max eu.peak 87; worst eu.slow 87 match-1
bob: add eu.matches 1; tally eu.lag 95; max eu.peak 95; worst eu.slow 95 match-2
ann: add eu.matches 1; tally eu.lag 40; max eu.peak 40; worst eu.slow 40 match-3
eve: add us.matches 1; tally us.lag 20; max us.peak 20; worst us.slow 20 match-4
joe: get eu.matches; get eu.lag
