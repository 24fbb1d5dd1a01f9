// The text that the commands print.
import ./engine { Outcome }
import ./phases { Reason, Split }
import ./records { Record }
import ./scripts { Script }
import ./stores { Store }
import ./turns { Usage }

pub fn record_line(key: Str, record: Record) -> Text {
  var parts = List<Text>()
  if record.number is some(number) { parts.push("{number}") }
  cases = record.worst.cases.map(case => "{case.delay} {case.label}")
  if not cases.is_empty() { parts.push("[{cases.join(", ")}]") }
  "{key} = {if parts.is_empty() { "none" } else { parts.join(" ") }}\n"
}

pub fn job_lines(store: Store) -> Text {
  var text = ""
  for name, job in store.jobs {
    text.add("job {name}: {job.committed_count()} of {job.total} committed\n")
    for worker, count in job.committed { text.add("  {worker}: {count}\n") }
  }

  text
}

fn explanation(reason: Reason) -> Text {
  match reason {
    :asked_for => "you asked for it"
  }
}

fn split_line(key: Str, split: Split, usage: Usage) -> Text {
  pieces =
    "{usage.updates.with_noun("update", "updates")} in {usage.pieces.with_noun("piece", "pieces")}"
  "  split {key} for {split.kind.name}, as {explanation(split.reason)}; rejoined {pieces}\n"
}

pub fn phase_lines(script: Script, outcome: Outcome) -> Text {
  name = if outcome.phase.is_joined() { "joined" } else { "split" }
  var text = "{name} phase: {outcome.turns.sum(turn => turn.committed)} committed\n"
  usages = turns.usages(outcome.turns)
  for key, split in outcome.phase.splits {
    text.add(split_line(script.keys[key], split, usages.get(key) else Usage {}))
  }

  for at, turn in outcome.turns {
    worker = script.workers[outcome.workers[at]].name
    for reading in turn.readings {
      text.add("  {worker}, line {reading.line}: ")
      text.add(record_line(script.keys[reading.key], reading.record))
    }

    if turn.wait is some(wait) {
      text.add("  {worker}, line {wait.line}: waits for {script.keys[wait.key]}\n")
    }
  }

  text
}

pub fn completion_line(script: Script, committed_now: Int) -> Text {
  earlier = script.transaction_count() - committed_now
  "job {script.job} is complete: {committed_now} committed now, {earlier} earlier\n"
}
