// With so few delays and labels, cases often tie.
type Delay = Int where -1 <= it <= 3
type Label = a | b | c
type SmallKeep = Int where 1 <= it <= 4

fn cases_of(drawn: [(Delay, Label)]) -> List<Case> {
  drawn.map(((delay, label)) => Case { delay, label: label.name })
}

fn list_of(cases: [Case], keep: Keep) -> Worst {
  var list = Worst.new()
  for case in cases { list.insert(case, keep) }
  list
}

fn worst_by_sorting(cases: [Case], keep: Keep) -> List<Case> {
  copy cases.sorted_by(case => (-case.delay, case.label[..])).first_items(keep)
}

test "a list keeps the longest delays, ranks ties by label and keeps repeats" {
  list = list_of(cases_of([(1, :a), (3, :c), (2, :b), (3, :a), (3, :c)]), 4)
  expect list.cases == cases_of([(3, :a), (3, :c), (3, :c), (2, :b)])
}

test "a list has what sorting every case would put first" (
  drawn: List<(Delay, Label)>,
  keep: SmallKeep,
) {
  cases = cases_of(drawn)
  expect list_of(cases, keep).cases == worst_by_sorting(cases, keep)
}

test "merging two lists gives the worst of all their cases" (
  left: List<(Delay, Label)>,
  right: List<(Delay, Label)>,
  keep: SmallKeep,
) {
  var list = list_of(cases_of(left), keep)
  list.merge(list_of(cases_of(right), keep), keep)
  expect list.cases == worst_by_sorting(cases_of(left + right), keep)
}
