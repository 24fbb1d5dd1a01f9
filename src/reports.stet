// The text that the commands print.
import ./phases { Phase, Reason, Split }
import ./pools
import ./queries { Answer, Query }
import ./records { Summary }
import ./scripts { Script }
import ./stores { Store }
import ./tallies { Tally }
import ./turns { Turn, Usage }

// A phase that has ended. It has a turn for each worker that had work left.
pub data Outcome { phase: read Phase, workers: [Size], turns: [Turn] }

fn answer_text(query: Query, answer: Answer) -> Text {
  var text = "\{count {answer.count}"
  for at, percent in query.percents { text.add(", p{percent.typed} {answer.percentiles[at]}") }
  text.add(", max {answer.largest}")
  for at, target in query.targets { text.add(", over {target.delay}: {answer.counts_over[at]}") }
  text + "}"
}

pub fn record_line(key: Str, record: Summary) -> Text {
  var parts = List<Text>()
  if record.number is some(number) { parts.push("{number}") }
  cases = record.worst.cases.map(case => "{case.delay} {case.label}")
  if not cases.is_empty() { parts.push("[{cases.join(", ")}]") }
  if record.tally is some(answer) { parts.push(answer_text(queries.usual, answer.value)) }
  "{key} = {if parts.is_empty() { "none" } else { parts.join(" ") }}\n"
}

fn tally_line(name: Str, tally: read Tally?, query: Query) -> Text {
  found = tally else return "{name} = none\n"
  "{name} = {answer_text(query, query.answer(found))}\n"
}

pub fn percentile_lines(store: Store, keys: [Text], query: Query) -> Text {
  var text = ""
  for key in keys { text.add(tally_line(key, store.tally(key), query)) }
  text + tally_line("all together", pools.pool(store, keys), query)
}

pub fn job_lines(store: Store) -> Text {
  var text = ""
  for name, job in store.jobs {
    text.add("job {name}: {job.committed_count()} of {job.total} committed\n")
    for worker, count in job.committed { text.add("  {worker}: {count}\n") }
  }

  text
}

pub fn forgotten_lines(jobs: Set<Text>) -> Text {
  jobs.map(job => "job {job} is forgotten\n").join("")
}

fn explanation(split: Split) -> Text {
  match split.reason {
    :asked_for => "asked for"
    :contested(conflicts, out_of) => {
      "contested: {conflicts} of {out_of} sampled conflicts were on {split.kind.name}"
    }
    :still_busy(updates, workers) => "still busy: {workers} workers made {updates} updates"
  }
}

// Unlike `with_noun`, this puts no commas in the number, so other programs can read it.
fn counted(count: Int, noun: Str) -> Text { "{count} {noun}{if count == 1 { "" } else { "s" }}" }

fn split_line(key: Str, split: Split, usage: Usage) -> Text {
  (updates, pieces) = (counted(usage.updates, "update"), counted(usage.pieces, "piece"))
  "  split {key} for {split.kind.name} ({explanation(split)}), rejoined {updates} in {pieces}\n"
}

pub fn phase_lines(script: Script, outcome: Outcome) -> Text {
  // Every split has its line, whatever its reason and however little it was used.
  claim every key, split in outcome.phase.splits {
    result.contains(
      split_line(script.keys[key], split, turns.usages(outcome.turns).get(key) else Usage {})
    )
  }

  name = if outcome.phase.is_joined() { "joined" } else { "split" }
  var text = "{name} phase: {outcome.turns.sum(turn => turn.committed)} committed\n"
  usages = turns.usages(outcome.turns)
  for key, split in outcome.phase.splits {
    text.add(split_line(script.keys[key], split, usages.get(key) else Usage {}))
  }

  for at, turn in outcome.turns {
    worker = script.workers[outcome.workers[at]].name
    for reading in turn.readings {
      text.add("  {worker}, line {reading.line}: ")
      text.add(record_line(script.keys[reading.key], reading.record))
    }

    if turn.wait is some(wait) {
      text.add("  {worker}, line {wait.line}: waits for {script.keys[wait.key]}\n")
    }
  }

  text
}

// Marks the lines of a phase that an earlier run committed.
pub fn earlier_phase_lines(lines: Str) -> Text {
  (first, some(rest)) = lines.cut('\n') else panic("a report has a first line")
  "{first} earlier\n{rest}"
}

// A report doesn't say whose it is, and one `forget` may print those of several jobs.
pub fn last_report_lines(job: Str, report: Str) -> Text {
  "last report of job {job}:\n{earlier_phase_lines(report)}"
}

pub fn completion_line(script: Script, committed_now: Int) -> Text {
  earlier = script.transaction_count - committed_now
  "job {script.job} is complete: {committed_now} committed now, {earlier} earlier\n"
}
