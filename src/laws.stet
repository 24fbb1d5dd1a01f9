// Proves that splitting a record can't change its value. Nothing here runs. For the same rule about
// the code that does, see `run_phase` in engine.stet.
import ./records { Kind, Piece, Record, Update }
import ./views { same_views_same_record, view_of }
import ./worst { Case, Keep }

// Any order of updates can be reached by swapping neighbors, so this covers every order.
pub fn order_is_irrelevant(start: Record, a: Update, b: Update, keep: Keep) -> Bool {
  require a.kind() == b.kind()
  claim result

  var one = copy start, other = copy start
  one.apply(a, keep)
  one.apply(b, keep)
  other.apply(b, keep)
  other.apply(a, keep)
  proof same_views_same_record(one, other)
  one == other
}

// Each worker gathers its updates in a piece, and the pieces are rejoined one after another. That
// gives the same record as applying every update once.
pub fn rejoining_is_exact(start: Record, workers: [List<Update>], kind: Kind, keep: Keep) -> Bool {
  require start.worst.cases.size <= keep
  require every updates in workers {
    every update in updates { update.kind() == kind }
  }

  claim result

  var rejoined = copy start, direct = copy start
  for updates in workers {
    invariant rejoined == direct and direct.worst.cases.size <= keep

    first = updates.first() else continue
    var piece = Piece.of(first, keep)
    direct.apply(first, keep)
    for update in updates[1..] {
      invariant piece.kind() == kind and direct.worst.cases.size <= keep

      // The piece stands for the worker's updates so far.
      invariant leads_to(rejoined, piece, direct, keep)

      piece.absorb(update, keep)
      direct.apply(update, keep)
    }

    rejoined.rejoin(piece, keep)
    proof same_views_same_record(rejoined, direct)
  }

  rejoined == direct
}

// Says that the piece is all that lies between two values of a record.
spec fn leads_to(before: Record, piece: Piece, after: Record, keep: Int) -> Bool {
  every bar: Case {
    view_of(after, bar) == view_of(before, bar).rejoined(piece, keep)
  }
}
