// Which figures to give of a tally, and the answers.
import ./delays { Delay, Target }
import ./figures { Fraction }
import ./tallies { Count, Tally }

// A percentile to give. It keeps its spelling, since it's printed as it was typed.
pub data Percent { typed: Text, fraction: Fraction }

pub Percent is Shown, FromText {
  misfit = "must be above 0 and at most 100, with at most three digits after a point, as in 99.9"

  fn text(self) -> Text { @typed }

  fn read(text: Str) -> Percent? {
    (whole, after_point) = text.cut('.')
    decimals = after_point else "0"
    if whole.is_empty() or not 1 <= decimals.size <= 3 { return none }
    thousandths = try "{whole}{decimals.pad_end(3, '0')}".parse_digits(10)
    Percent { typed: text, fraction: try Fraction.of(thousandths) }
  }
}

pub data Query { percents: List<Percent>, targets: List<Target> = [] }

pub const usual = Query {
  percents: [
    Percent { typed: "50", fraction: 50_000 },
    Percent { typed: "95", fraction: 95_000 },
    Percent { typed: "99", fraction: 99_000 },
  ],
}

// The lists are in the order of the query's.
pub data Answer { count: Count, percentiles: List<Delay>, largest: Delay, counts_over: List<Int> }

pub fn Query.answer(self, tally: Tally) -> Answer {
  Answer {
    count: figures.count(tally),
    percentiles: @percents.map(percent => figures.percentile(tally, percent.fraction)),
    largest: tally.largest,
    counts_over: @targets.map(target => figures.count_over(tally, target)),
  }
}
