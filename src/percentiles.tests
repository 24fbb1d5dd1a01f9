// Tallies and percentiles, through the real main on a simulated machine.
import server/scenarios { run_command, write_file }
import ./harness { Files, failure, lose_output, output_of, with_tool }
import ./model { Key, Who, tally_text }

const monday = """
  job mon
  ann: tally eu 87; tally us 20
  bob: tally eu 95
  ann: tally eu 40
  cat: add eu 3; worst eu 95 m2
  cat: get eu; get us
  """

// The record `thousand` gets each delay from 1 to 1000, a hundred to a line.
fn tuesday() -> Text {
  var text = """
    job tue
    ann: tally r.a 1001
    ann: tally r.b 12345; tally r.b 0; tally r.b 99901; tally r.b 1000; tally r.b 9991; tally r.b 999
    ann: tally R.big 9223372036854775807; tally R.big 9220000000000000001; tally R.big 9210000000000000001
    ann: add r.n 7

    """
  for top in 100..=1000 by 100 {
    text.add("ann: {List.filled_by(100, at => "tally thousand {top - at}").join("; ")}\n")
  }

  text + "ann: get r.a; get r.b; get R.big\n"
}

const files: Files = [("mon", monday), ("tue", tuesday())]

test "a tally is split like any other kind, and printed after the number and the list"
    with scenarios {
  with_tool(files, () => {
    expect output_of("run db mon --split tally:eu") == """
      split phase: 3 committed
        split eu for tally (asked for), rejoined 3 updates in 2 pieces
        cat, line 5: waits for eu
      joined phase: 2 committed
        cat, line 6: eu = 3 [95 m2] \{count 3, p50 87, p95 95, p99 95, max 95}
        cat, line 6: us = \{count 1, p50 20, p95 20, p99 20, max 20}
      job mon is complete: 5 committed now, 0 earlier

      """
    expect output_of("show db") == """
      eu = 3 [95 m2] \{count 3, p50 87, p95 95, p99 95, max 95}
      us = \{count 1, p50 20, p95 20, p99 20, max 20}

      """
  })
}

test "a percentile is never above the largest delay, up to the 64-bit limit" with scenarios {
  most = Int.max_value()
  with_tool(files, () => {
    expect output_of("run db tue --checkpoint 0") == """
      joined phase: 15 committed
        ann, line 16: r.a = \{count 1, p50 1001, p95 1001, p99 1001, max 1001}
        ann, line 16: r.b = \{count 6, p50 1000, p95 99901, p99 99901, max 99901}
        ann, line 16: R.big = \{count 3, p50 {most}, p95 {most}, p99 {most}, max {most}}
      job tue is complete: 15 committed now, 0 earlier

      """
  })
}

test "a negative delay is a bad line" with scenarios {
  with_tool(files, () => {
    write_file("wed", "job wed\nann: tally eu 5\nbob: tally eu -1\n")
    expect run_command("run db wed") == failure(1, "line 3: a tally's delay can't be negative")
  })
}

fn with_both_days(scene: fn()) {
  with_tool(files, () => {
    _ = output_of("run db mon --split tally:eu")
    _ = output_of("run db tue --checkpoint 0")
    scene()
  })
}

test "each chosen record is listed in order, and pooled once" with scenarios {
  with_both_days(() => {
    expect output_of("percentiles db us mars eu us") == """
      eu = \{count 3, p50 87, p95 95, p99 95, max 95}
      mars = none
      us = \{count 1, p50 20, p95 20, p99 20, max 20}
      all together = \{count 4, p50 40, p95 95, p99 95, max 95}

      """
  })
}

test "a key is always chosen, and any other record only if it has a tally" with scenarios {
  (arguments, listed) = each(
    ("", "R.big eu r.a r.b thousand us"),
    ("--prefix=", "R.big eu r.a r.b thousand us"),
    ("--prefix r.", "r.a r.b"),
    ("us r.n --prefix r. --prefix r.a --prefix R", "R.big r.a r.b r.n us"),
    ("--prefix x", ""),
  )

  with_both_days(() => {
    names = output_of("percentiles db {arguments}").lines().map(line => copy line.cut_text(" = ").0)
    expect names.join(" ") == "{listed} all together".trim()
  })
}

test "with no delays to pool, there are no figures" with scenarios {
  with_both_days(() => {
    expect output_of("percentiles db r.n --prefix x") == "r.n = none\nall together = none\n"
  })
}

test "percentiles says so if its output is lost" with scenarios {
  with_both_days(() => lose_output("percentiles db"))
}

test "each --at and --over is printed in the order given" with scenarios {
  with_both_days(() => {
    options =
      "--prefix r. --prefix r.a --at 80 --at 50.0 --at 100 --over 12300 --over 1000 --over 0"
    expect output_of("percentiles db r.b {options}") == """
      r.a = \{count 1, p80 1001, p50.0 1001, p100 1001, max 1001, over 12300: 0, over 1000: 1, over 0: 1}
      r.b = \{count 6, p80 12400, p50.0 1000, p100 99901, max 99901, over 12300: 2, over 1000: 3, over 0: 5}
      all together = \{count 7, p80 12400, p50.0 1010, p100 99901, max 99901, over 12300: 2, over 1000: 4, over 0: 6}

      """
    expect output_of("percentiles db us --over +05 --over 5")
      .starts_with("us = \{count 1, p50 20, p95 20, p99 20, max 20, over 5: 1, over 5: 1}\n")
  })
}

test "ranks are exact to a thousandth of a percent" with scenarios {
  most = Int.max_value()
  with_both_days(() => {
    expect output_of("percentiles db --at 0.001 --at 16.1 --at 99.9") == """
      R.big = \{count 3, p0.001 9220000000000000000, p16.1 9220000000000000000, p99.9 {most}, max {most}}
      eu = \{count 3, p0.001 40, p16.1 40, p99.9 95, max 95}
      r.a = \{count 1, p0.001 1001, p16.1 1001, p99.9 1001, max 1001}
      r.b = \{count 6, p0.001 0, p16.1 0, p99.9 99901, max 99901}
      thousand = \{count 1000, p0.001 1, p16.1 161, p99.9 999, max 1000}
      us = \{count 1, p0.001 20, p16.1 20, p99.9 20, max 20}
      all together = \{count 1014, p0.001 0, p16.1 159, p99.9 {most}, max {most}}

      """
  })
}

test "a wrong P or N exits with 2" with scenarios {
  option = each(
    "--at 0",
    "--at 100.001",
    "--over 1001",
    "--over -1",
    "--over 1.0",
    "--over 9223372036854775807",
    "--over 9230000000000000000",
  )

  with_both_days(() => {
    ran = run_command("percentiles db eu {option}")
    expect ran.exit_code == 2 and ran.stdout == "" and ran.stderr.contains("must be")
  })
}

// Drawing the digits and the size apart gives delays of every size that share buckets.
type Digits = Int where 0 <= it <= 9223
type Power = Int where 0 <= it <= 15
type Nudge = Int where 0 <= it <= 1
type Day = Int where 0 <= it <= 2
type Fraction = Int where 1 <= it <= 100_000
data Match { day: Day, who: Who, region: Key, digits: Digits, power: Power, nudge: Nudge }

fn Match.delay(self) -> Int { @digits * 10.pow(@power) + @nudge }

test "however delays are divided among jobs, workers, pieces and records, the figures are the model's" (
  matches: List<Match>,
  fraction: Fraction,
  bar: Match,
  splits: Bool,
  compacts: Bool,
) with scenarios {
  typed = "{fraction / 1000}.{(fraction % 1000).zero_pad(3)}"
  target = bar.digits / 10 * 10.pow(bar.power + 1)
  var expected = ""
  for name in ["x", "y", "all together"] {
    chosen = matches.filter(played => name == "all together" or played.region.name == name)
    delays = chosen.map(played => played.delay())
    expected.add("{name} = {tally_text(delays, [(typed, fraction)], [target])}\n")
  }

  with_tool(files, () => {
    for day in 0..=2 {
      lines = matches
        .filter(played => played.day == day)
        .map(played => "{played.who.name}: tally {played.region.name} {played.delay()}\n")
      write_file("day", "job day{day}\ncat: get x\n{lines.join("")}")
      split = if splits { " --split tally:x" } else { "" }
      _ = output_of("run db day --phase 3{split}{if compacts { " --checkpoint 0" } else { "" }}")
    }

    expect output_of("percentiles db x y --at {typed} --over {target}") == expected
  })
}
