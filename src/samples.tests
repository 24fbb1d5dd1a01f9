// Sample data that several files of tests use.
import ./delays { Delay }
import ./tallies { Tally }

pub const monday = """
  job monday
  ann: add eu.matches 1; max eu.peak 87; worst eu.slow 87 m1
  ann: add eu.matches 1; max eu.peak 40; worst eu.slow 40 m2
  bob: add eu.matches 1; max eu.peak 95; worst eu.slow 95 m3; add bob.matches 1; get bob.matches
  """

// This is examples/monday.txt.
pub const example = """
  job monday

  # Two workers record matches, and a third watches the region's totals.
  ann: add eu.matches 1; max eu.peak 87; worst eu.slow 87 match-1
  bob: add eu.matches 1; max eu.peak 95; worst eu.slow 95 match-2
  ann: add eu.matches 1; max eu.peak 40; worst eu.slow 40 match-3
  cat: get eu.matches; get eu.peak
  """

pub type Delays = List<Delay> where it.size > 0

pub fn tally_of(counted: Delays) -> Tally {
  var tally = Tally.of(counted[0])
  for delay in counted[1..] { tally.add(delay) }
  tally
}
