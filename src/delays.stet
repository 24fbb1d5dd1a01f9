// Delays, and how a tally rounds them.

pub type Delay = Int where it >= 0

// The delay, rounded up to three significant digits.
pub spec fn rounded(delay: Int) -> Int {
  claim result >= delay
  decreases delay

  if delay <= 1000 { delay } else { 10 * rounded(delay.ceil_div(10)) }
}

// The longest delays round up to 9230000000000000000, which doesn't fit in an Int.
fn round_up(delay: Delay) -> i128 {
  claim result == rounded(delay)

  var digits: Int = delay, scale: i128 = 1
  while digits > 1000 {
    invariant rounded(delay) == rounded(digits) * scale

    digits = digits.ceil_div(10)
    scale *= 10
  }

  digits * scale
}

// A delay that rounding leaves as it is, so that a tally knows exactly how many are above it.
pub type Target { pub readonly delay: Delay }
  claim rounded(@delay) == @delay

pub fn Target.of(delay: Int) -> Target? {
  claim if delay >= 0 and rounded(delay) == delay { result?.delay == delay } else { result is none }

  if delay >= 0 and round_up(delay) == delay { Target { delay } } else { none }
}

pub Target is Shown, FromText {
  misfit = "must be a whole number of 64 bits, 0 or more, with at most three significant digits"

  fn text(self) -> Text { "{@delay}" }

  fn read(text: Str) -> Target? { Target.of(try text.to_int()) }
}

// The longest of the delays that round to the same number as this one. That's the number itself,
// unless it's too large to be a delay.
pub spec fn ceiling_of(delay: Int) -> Int { min(rounded(delay), Int.max_value()) }

pub fn ceiling(delay: Delay) -> Delay {
  claim result == ceiling_of(delay)

  Int(min(round_up(delay), i128(Int.max_value())))
}

pub proof fn rounding_keeps_order(a: Int, b: Int) {
  claim if a <= b { rounded(a) <= rounded(b) }
  decreases b

  if b > 1000 { rounding_keeps_order(a.ceil_div(10), b.ceil_div(10)) }
}

pub proof fn rounding_adds_at_most_1_percent(delay: Int) {
  claim if delay >= 0 { 100 * rounded(delay) <= 101 * delay }

  // The induction needs this much room.
  claim if delay > 100 { 100 * rounded(delay) <= 101 * (delay - 1) }
  decreases delay

  if delay > 1000 { rounding_adds_at_most_1_percent(delay.ceil_div(10)) }
}
