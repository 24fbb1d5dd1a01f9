// Looks at what a scene's run really did, so that a test can't pass without the compaction or the
// split that it's about.
import server/scenarios { read_file_bytes }

// Left alone, simulated workers run one after another and never conflict. Replaying this makes
// them interleave. An edit can change how, so give them many chances to conflict.
pub const interleaved = "order(3)"

// Either one may be the log of the store `db`.
pub const log_files = ["db/commits.0", "db/commits.1"]

pub fn log_bytes(path: Str) -> List<u8> { read_file_bytes(path) else panic("a log has two files") }

// Counts the entries in the store `db` that name this job. Until the log is compacted, there's one
// for each phase, and one more once the job is complete.
pub fn logged_entries(job: Str) -> Int {
  var count = 0
  for path in log_files {
    log = log_bytes(path)
    for at in 0..log.size { count += Int(log[at..].starts_with(job)) }
  }

  expect count > 0
  count
}
