// Decides what the next phase splits, and how long it is.
import ./phases { Length, Phase, Split }
import ./records { Kind }
import ./scripts { KeyId }
import ./turns { Turn, Usage }

// Between two busy split phases, a joined phase is this many times shorter than they are.
const split_to_joined_ratio = 16

// A record stays split while its pieces take this many updates, and as many for each waiting
// worker.
const updates_worth_a_wait = 16

pub type Threshold = Int where it >= 1

pub data Policy {
  length: Length,
  sample_interval: Size = 0,
  threshold: Threshold = 1,  // It takes this many sampled conflicts in a phase to split a record.
  pinned: Map<KeyId, Kind> = Map(),  // These are split in every split phase.
}

fn Policy.phase(self, length: Length, take splits: Map<KeyId, Split> = Map()) -> Phase {
  Phase { length, splits, sample_interval: @sample_interval }
}

// Returns the split that a record has earned, given the kind of each of its sampled conflicts. One
// kind has to account for most of them, since all the others would have to wait.
fn split_for_conflicts(kinds: [Kind?], threshold: Threshold) -> Split? {
  for kind in Kind.all {
    conflicts = kinds.count(each_kind => each_kind == kind)
    if conflicts >= threshold and conflicts > kinds.size - conflicts {
      return Split { kind, reason: :contested(conflicts, kinds.size) }
    }
  }

  none
}

// A split record has no conflicts to sample, so it's judged by how its pieces were used.
fn is_still_busy(usage: Usage) -> Bool {
  usage.pieces >= 2 and usage.updates / updates_worth_a_wait >= max(usage.waits, 1)
}

// Each phase costs a sync. So if waits cut the split phase short, the joined phase makes up for it.
fn joined_length(full_length: Length, longest_turn: Size) -> Length {
  max(full_length - longest_turn, full_length.ceil_div(split_to_joined_ratio))
}

pub type Planner {
  policy: Policy,
  pub readonly phase: Phase,
  upcoming: Map<KeyId, Split>,  // This is what the next split phase will split.
}

pub fn Planner.new(take policy: Policy) -> Planner {
  var upcoming = Map<KeyId, Split>()
  for key, kind in policy.pinned { upcoming[key] = Split { kind, reason: :asked_for } }
  Planner { phase: policy.phase(policy.length, upcoming), policy, upcoming }
}

fn Planner.review_splits(edit self, ended: [Turn]) {
  usages = turns.usages(ended)
  for key, split in @phase.splits {
    if split.reason is :asked_for { continue }
    if usages.get(key) is some(usage) and is_still_busy(usage) {
      @upcoming[key] = Split { kind: split.kind, reason: :still_busy(usage.updates, usage.pieces) }
    } else {
      @upcoming.swap_remove(key)
    }
  }
}

fn Planner.review_conflicts(edit self, ended: [Turn]) {
  var sampled = Map<KeyId, List<Kind?>>()
  for turn in ended {
    for conflict in turn.conflicts { sampled.get_or_insert(conflict.key, []).push(conflict.kind) }
  }

  for key, kinds in sampled {
    if not @upcoming.has(key) and split_for_conflicts(kinds, @policy.threshold) is some(split) {
      @upcoming[key] = split
    }
  }
}

// Moves on to the next phase, given the turns of the one that has just ended.
pub fn Planner.advance(edit self, ended: [Turn]) {
  // Whoever waited in a split phase gets a joined phase next.
  claim (old @phase).is_joined() or @phase.is_joined()

  @review_splits(ended)
  @review_conflicts(ended)
  @phase = if @upcoming.is_empty() {
    @policy.phase(@policy.length)
  } else if @phase.is_joined() {
    @policy.phase(@policy.length, @upcoming)
  } else {
    longest_turn = ended.map(turn => turn.committed).max() else 0
    @policy.phase(joined_length(@policy.length, longest_turn))
  }
}
