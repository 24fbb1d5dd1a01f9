// The text that the commands print.
import ./engine { Outcome }
import ./records { Record }
import ./scripts { Script }
import ./stores { Store }

pub fn record_line(key: Str, record: Record) -> Text {
  var parts = List<Text>()
  if record.number is some(number) { parts.push("{number}") }
  cases = record.worst.cases.map(case => "{case.delay} {case.label}")
  if not cases.is_empty() { parts.push("[{cases.join(", ")}]") }
  "{key} = {if parts.is_empty() { "none" } else { parts.join(" ") }}\n"
}

pub fn job_lines(store: Store) -> Text {
  var text = ""
  for name, job in store.jobs {
    text.add("job {name}: {job.committed_count()} of {job.total} committed\n")
    for worker, count in job.committed { text.add("  {worker}: {count}\n") }
  }

  text
}

pub fn phase_lines(script: Script, outcome: Outcome) -> Text {
  var text = "joined phase: {outcome.turns.sum(turn => turn.committed)} committed\n"
  for at, turn in outcome.turns {
    worker = script.workers[outcome.workers[at]].name
    for reading in turn.readings {
      text.add("  {worker}, line {reading.line}: ")
      text.add(record_line(script.keys[reading.key], reading.record))
    }
  }

  text
}

pub fn completion_line(script: Script, committed_now: Int) -> Text {
  earlier = script.transaction_count() - committed_now
  "job {script.job} is complete: {committed_now} committed now, {earlier} earlier\n"
}
