// What it means to keep a parting, and proofs that batches and undos do. None of it is built.
part of ledger

// No standing move was between two of these stories, or between any that they have absorbed.
spec fn are_unparted(stories: [Story], moves: [Move], group: [StoryNumber]) -> Bool {
  every move in moves {
    if move.kind == :standing and move.from < stories.size and move.to < stories.size {
      spec (from, to) = (stories[move.from].leads_to, stories[move.to].leads_to)
      from == to or not (group.has(from) and group.has(to))
    }
  }
}

// The two stories of each standing move are still apart, unless an editor had already made them
// one.
pub spec fn Ledger.keeps_partings(self, before: Ledger) -> Bool {
  @stories.size >= before.stories.size and every move in before.moves {
    if move.kind == :standing
        and before.stories[move.from].leads_to != before.stories[move.to].leads_to {
      @stories[move.from].leads_to != @stories[move.to].leads_to
    }
  }
}

// The standing moves of all other runs still stand, and their stories haven't been made one.
pub spec fn Ledger.keeps_other_partings(self, before: Ledger, run: Int) -> Bool {
  @moves.size >= before.moves.size and every at, move in before.moves {
    if move.kind == :standing and move.run != run {
      @moves[at] == move
        and if before.ends_of(at).0 != before.ends_of(at).1 { @ends_of(at).0 != @ends_of(at).1 }
    }
  }
}

pub proof fn merging_keeps_partings(
  before: Ledger,
  after: Ledger,
  chosen: [StoryNumber],
  run: Int,
) {
  require chosen.size > 0, are_unparted(before.stories, before.moves, chosen)
  require has_merged(before.stories, after.stories, chosen[0], chosen[1..], run)
  claim after.keeps_partings(before)
}

proof fn undoing_keeps_other_partings(before: Ledger, after: Ledger, run: Int) {
  require before.can_undo(run), after.has_undone(before, run)
  claim after.keeps_other_partings(before, run)
}
