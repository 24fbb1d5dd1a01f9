// Decides what the next phase splits, and how long it is.
import ./phases { Length, Phase, Split }
import ./records { Kind }
import ./scripts { KeyId }
import ./turns { Turn }

// Between two busy split phases, a joined phase is this many times shorter than they are.
const split_to_joined_ratio = 16

pub data Policy {
  length: Length,
  pinned: Map<KeyId, Kind> = Map(),  // These are split in every split phase.
}

pub type Planner {
  policy: Policy,
  pub readonly phase: Phase,
  upcoming: Map<KeyId, Split>,  // This is what the next split phase will split.
}

pub fn Planner.new(take policy: Policy) -> Planner {
  upcoming =
    Map.of_pairs(policy.pinned.map((key, kind) => (key, Split { kind, reason: :asked_for })))
  Planner { phase: Phase { length: policy.length, splits: upcoming }, policy, upcoming }
}

// Each phase costs a sync. So if waits cut the split phase short, the joined phase makes up for it.
fn joined_length(full_length: Length, longest_turn: Size) -> Length {
  max(full_length - longest_turn, full_length.ceil_div(split_to_joined_ratio))
}

// Moves on to the next phase, given the turns of the one that has just ended.
pub fn Planner.advance(edit self, turns: [Turn]) {
  @phase = if @upcoming.is_empty() {
    Phase { length: @policy.length }
  } else if @phase.is_joined() {
    Phase { length: @policy.length, splits: @upcoming }
  } else {
    longest_turn = turns.map(turn => turn.committed).max() else 0
    Phase { length: joined_length(@policy.length, longest_turn) }
  }
}
