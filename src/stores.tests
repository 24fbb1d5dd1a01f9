fn progress(worker: Str, count: Size) -> (Text, Job) {
  ("monday", Job { digest: [7; 32], total: 9, committed: Map.of_pairs([(copy worker, count)]) })
}

test "a batch replaces whole records and rejoins pieces" {
  var store = Store.new(3)
  store.apply(Batch { records: [("a", Record { number: 1 }), ("b", Record { number: 2 })] })
  store.apply(Batch {
    records: [("a", Record { number: 10 })],
    pieces: [("b", :sum(5)), ("new", :peak(-4)), ("b", :sum(6))],
  })

  expect ["a", "b", "new"].map(key => store.record(key).number) == [10, 13, -4]
}

test "a worker that a batch leaves out keeps its count" {
  var store = Store.new(3)
  for (worker, count) in [("ann", 2), ("bob", 3), ("ann", 4)] {
    store.apply(Batch { jobs: [progress(worker, count)] })
  }

  expect store.jobs["monday"].committed_count() == 7 and store.revision == 7
}

test "the jobs that aren't forgotten keep their order, and the store's count goes on growing" {
  var store = Store.new(3)
  (_, job) = progress("ann", 2)
  store.apply(Batch { jobs: ["a", "b", "c", "d", "e"].map(name => (copy name, copy job)) })
  store.forget_jobs(Set.of<Text>(["c", "a"]))
  expect store.jobs.keys() == ["b", "d", "e"] and store.revision == 11

  store.apply(Batch { jobs: [("a", progress("bob", 1).1)] })
  expect store.jobs.keys() == ["b", "d", "e", "a"] and store.revision == 12
  expect store.jobs["a"].committed.keys() == ["bob"]
}

type BatchSize = Int where 1 <= it <= 3

test "a dump rebuilds the store" (records: List<(Text, Record)>, size: BatchSize) {
  var store = Store.new(3), rebuilt = Store.new(3)
  store.apply(Batch { jobs: [progress("ann", 2), progress("bob", 1)], records })
  store.dump(size, batch => rebuilt.apply(batch))
  expect rebuilt == store
}

test "a dump has each record once, in batches of no more than the size given" (size: BatchSize) {
  var store = Store.new(3), sizes = List<Int>()
  store.apply(Batch { records: List.filled_by(7, at => ("k{at}", Record { number: at })) })
  store.dump(size, batch => sizes.push(batch.records.size))
  expect sizes.sum() == 7 and sizes.all(count => count <= size)
}
