// Chooses records by their keys, and pools their tallies.
import ./stores { Store }
import ./tallies { Tally }

// Says that the record is chosen even if it isn't named.
spec fn is_found(key: Str, store: Store, keys: [Text], prefixes: [Text]) -> Bool {
  store.tally(key) is not none
    and if prefixes.is_empty() {
      keys.is_empty()
    } else {
      prefixes.any(prefix => key.starts_with(prefix))
    }
}

// Returns the keys of the chosen records in byte order.
pub fn choose(store: Store, keys: [Text], prefixes: [Text]) -> List<Text> {
  // Each is there once, however often it was chosen.
  claim every i in 1..result.size { result[i - 1] < result[i] }
  claim every key: Text {
    result.has(key) == (keys.has(key) or is_found(key, store, keys, prefixes))
  }

  takes_all = keys.is_empty() and prefixes.is_empty()
  var chosen = Set.of(keys)
  for key, record in store.records {
    invariant every other: Text {
      chosen.has(other)
        == (keys.has(other) or (not _rest.has(other) and is_found(other, store, keys, prefixes)))
    }

    if record.tally is not none and (takes_all or prefixes.any(prefix => key.starts_with(prefix))) {
      chosen.add(key)
    }
  }

  chosen.keys().sorted()
}

// Says that the tally has counted just these delays, or is none if there aren't any.
pub spec fn has_counted(tally: read Tally?, counted: [Int]) -> Bool {
  if tally is some(made) { made.is_of(counted) } else { counted.is_empty() }
}

// Returns one tally of these records' delays, or none if they have none.
pub fn pool(store: Store, keys: [Text]) -> Tally? {
  claim every counted: [List<Int>] {
    if counted.size == keys.size
        and every at, key in keys { has_counted(store.tally(key), counted[at]) } {
      has_counted(result, counted.flat_map(part => part))
    }
  }

  var pooled: Tally? = none
  for done, key in keys {
    invariant every counted: [List<Int>] {
      if counted.size == keys.size
          and every at, other in keys { has_counted(store.tally(other), counted[at]) } {
        has_counted(pooled, counted[..done].flat_map(part => part))
      }
    }

    tally = store.tally(key) else continue
    if edit pooled is some(so_far) { so_far.merge(tally) } else { pooled = tally }
  }

  pooled
}
