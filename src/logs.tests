test "a log begins with its one `created`, and holds nothing unknown" {
  var replayed: Store? = none
  expect not replay_entry(edit replayed, bytes.encode(Entry.batch(Batch {})))
  expect not replay_entry(edit replayed, bytes.encode(Entry.forgotten(Set())))
  expect not replay_entry(edit replayed, bytes.encode(Entry.unlisted(1)))
  expect replay_entry(edit replayed, bytes.encode(Entry.created(3)))
  expect not replay_entry(edit replayed, bytes.encode(Entry.created(3)))
  expect not replay_entry(edit replayed, "junk")
}
