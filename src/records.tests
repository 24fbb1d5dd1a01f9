import codec

type Worker = Int where 0 <= it < 3

fn applied(updates: [Update], keep: Keep = 3) -> Record {
  var record = Record {}
  for update in updates { record.apply(update, keep) }
  record
}

test "a number starts with its first update" {
  expect applied([]).number is none
  expect applied([:add(2), :add(-5)]).number == -3
  expect applied([:max(-7), :max(-9)]).number == -7
}

test "different kinds depend on their order, so they can't share a split" {
  expect applied([:add(1), :max(5)]).number == 5
  expect applied([:max(5), :add(1)]).number == 6
}

test "a total can grow past 64 bits" {
  most = Int.max_value()
  expect applied([:add(most), :add(most), :max(most)]).number == 2 * i128(most)
}

test "rejoining the workers' pieces equals applying each update once" (
  earlier: List<Update>,
  kind: Kind,
  submitted: List<(Worker, Update)>,
) {
  updates = submitted.filter(((_, update)) => update.kind() == kind)
  var pieces = Map<Int, Piece>()
  for (worker, update) in updates {
    if edit pieces.get(worker) is some(piece) {
      piece.absorb(update, 3)
    } else {
      pieces[worker] = Piece.of(update, 3)
    }
  }

  var record = applied(earlier)
  for _, piece in pieces { record.rejoin(piece, 3) }
  expect record == applied(earlier + updates.map(((_, update)) => update))
}

test "a record reads back as it was written" (updates: List<Update>) {
  record = applied(updates)
  expect bytes.try_decode<Record>(bytes.encode(record)) == record
}

test "a record without a tally is written as it was before there were any" {
  record = applied([:add(3), :worst(Case { delay: 95, label: "m2" })])
  expect codec.hex(bytes.encode(record)) == "82766b1aad0381fea4a10209bf6ae1185f426d32"
}
