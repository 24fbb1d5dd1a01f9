// Decides what the next phase splits, and how long it is.
import ./phases { Length, Phase, Split }
import ./records { Kind }
import ./scripts { KeyId }
import ./turns { Turn, Usage }

// Between two busy split phases, a joined phase is this many times shorter than they are.
const split_to_joined_ratio = 16

// A record stays split while its pieces take this many updates, and as many for each waiting
// worker.
const updates_worth_a_wait = 16

const longest_default_length = 10_000

// Conflicts only take effect in the next phase. So by default, a run that samples them and has this
// many transactions left gives its longest worker this many turns.
const transactions_worth_splitting = 10_000
const default_turns = 16

pub type Threshold = Int where it >= 1

pub data Policy {
  length: Length?,  // If there's none, it depends on how much of the job is left.
  sample_interval: Size = 0,
  threshold: Threshold = 1,  // It takes this many sampled conflicts in a phase to split a record.
  pinned: Map<KeyId, Kind> = Map(),  // These are split in every split phase.
}

// `left` has the number of transactions that each worker has left as the run begins.
fn Policy.full_length(self, left: [Size]) -> Length {
  claim if @length is some(given) { result == given } else { result <= 10_000 }

  // A large job doesn't end with its first phase, unless no worker has a second transaction.
  claim if @length is none and @sample_interval > 0 and left.sum() >= 10_000 {
    left.all(count => count <= 1) or left.any(count => count > result)
  }

  if @length is some(given) { return given }
  if @sample_interval == 0 or left.sum() < transactions_worth_splitting {
    return longest_default_length
  }

  most = left.max() else panic("some worker has those transactions")
  min(most.ceil_div(default_turns), longest_default_length)
}

fn Policy.phase(self, length: Length, take splits: Map<KeyId, Split> = Map()) -> Phase {
  Phase { length, splits, sample_interval: @sample_interval }
}

// Returns the split that a record has earned, given the kind of each of its sampled conflicts. One
// kind has to account for most of them, since all the others would have to wait.
fn split_for_conflicts(kinds: [Kind?], threshold: Threshold) -> Split? {
  for kind in Kind.all {
    conflicts = kinds.count(each_kind => each_kind == kind)
    if conflicts >= threshold and conflicts > kinds.size - conflicts {
      return Split { kind, reason: :contested(conflicts, kinds.size) }
    }
  }

  none
}

// A split record has no conflicts to sample, so it's judged by how its pieces were used.
fn is_still_busy(usage: Usage) -> Bool {
  usage.pieces >= 2 and usage.updates / updates_worth_a_wait >= max(usage.waits, 1)
}

// Each phase costs a sync. So if waits cut the split phase short, the joined phase makes up for it.
fn joined_length(full_length: Length, longest_turn: Size) -> Length {
  max(full_length - longest_turn, full_length.ceil_div(split_to_joined_ratio))
}

pub type Planner {
  policy: Policy,
  full_length: Length,
  pub readonly phase: Phase,
  upcoming: Map<KeyId, Split>,  // This is what the next split phase will split.
}

pub fn Planner.new(take policy: Policy, left: [Size]) -> Planner {
  var upcoming = Map<KeyId, Split>()
  for key, kind in policy.pinned { upcoming[key] = Split { kind, reason: :asked_for } }
  full_length = policy.full_length(left)
  Planner { phase: policy.phase(full_length, upcoming), policy, full_length, upcoming }
}

fn Planner.review_splits(edit self, ended: [Turn]) {
  usages = turns.usages(ended)
  for key, split in @phase.splits {
    if split.reason is :asked_for { continue }
    if usages.get(key) is some(usage) and is_still_busy(usage) {
      @upcoming[key] = Split { kind: split.kind, reason: :still_busy(usage.updates, usage.pieces) }
    } else {
      @upcoming.swap_remove(key)
    }
  }
}

fn Planner.review_conflicts(edit self, ended: [Turn]) {
  var sampled = Map<KeyId, List<Kind?>>()
  for turn in ended {
    for conflict in turn.conflicts { sampled.get_or_insert(conflict.key, []).push(conflict.kind) }
  }

  for key, kinds in sampled {
    if not @upcoming.has(key) and split_for_conflicts(kinds, @policy.threshold) is some(split) {
      @upcoming[key] = split
    }
  }
}

// Moves on to the next phase, given the turns of the one that has just ended.
pub fn Planner.advance(edit self, ended: [Turn]) {
  // Whoever waited in a split phase gets a joined phase next.
  claim (old @phase).is_joined() or @phase.is_joined()

  @review_splits(ended)
  @review_conflicts(ended)
  @phase = if @upcoming.is_empty() {
    @policy.phase(@full_length)
  } else if @phase.is_joined() {
    @policy.phase(@full_length, @upcoming)
  } else {
    longest_turn = ended.map(turn => turn.committed).max() else 0
    @policy.phase(joined_length(@full_length, longest_turn))
  }
}
