// Looks at what a scene's run really did, so that a test can't pass without the compaction or the
// split that it's about.
import sha256
import server/scenarios { read_file_bytes }

// Left alone, simulated workers run one after another and never conflict. Replaying this makes
// them interleave. An edit can change how, so give them many chances to conflict.
pub const interleaved = "order(3)"

// Counts the batches in the store `db` that name this script. Until the log is compacted, there's
// one for each phase.
pub fn logged_batches(script: Str) -> Int {
  digest = sha256.sha256(script)
  var count = 0
  for path in ["db/commits.0", "db/commits.1"] {
    log = read_file_bytes(path) else panic("a store's log has two files")
    for at in 0..log.size { count += Int(log[at..].starts_with(digest)) }
  }

  count
}
