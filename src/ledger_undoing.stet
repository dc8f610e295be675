// Proves that undoing a row of moves, latest first, puts every article back. Nothing calls this
// code.
part of ledger

// All is as it was in `before`, but for the record of later moves, each of which has been undone.
spec fn Ledger.is_back_to(self, before: Ledger) -> Bool {
  @entries.size == before.entries.size
    and @stories.size >= before.stories.size
    and @moves.size >= before.moves.size
    and (every number, was in before.stories { @stories[number].leads_to == was.leads_to })
    and (every at, was in before.entries {
      spec now = @entries[at]
      @is_in(at, before.stories[was.filed_under].leads_to)
        and now.run == was.run
        and now.reprint_of == was.reprint_of
        and moved_by(now, @moves) == moved_by(was, before.moves)
    })
    and every at, move in @moves {
      if at < before.moves.size { move == before.moves[at] } else { move.kind != :standing }
    }
}

// Just after the last move of a row, the ledger is back to what that move left.
pub proof fn is_back_to_itself(ledger: Ledger) { claim ledger.is_back_to(ledger) }

// Once it's back to what a move left, that move can be undone, and it's then back to what came
// before.
pub proof fn undo_goes_back_one_move(
  before: Ledger,
  named: [ArticleNumber],
  to: StoryNumber?,
  run: Int,
  moved: Ledger,
  now: Ledger,
  after: Ledger,
) {
  require before.can_move(named, to), moved.has_moved(before, named, to), moved != before
  require if to is some(story) { story < before.stories.size }
  require run == before.runs(), now.is_back_to(moved)
  claim now.can_undo(run)
  claim if after.has_undone(now, run) { after.is_back_to(before) }

  spec move = before.moves.size
  prove now.move_in(run) == move
  prove every at, was in before.entries {
    moved_by(now.entries[at], now.moves)
      == moved_by(was, before.moves) + if before.is_taken(at, named) { [move] } else { [] }
  }

  // Just the move's own articles go back, since nothing has been filed after it.
  prove every at in 0..before.entries.size {
    if before.entries[at].reprint_of is none {
      now.goes_back(at, move) == before.is_taken(at, named)
    }
  }

  prove every at in 0..before.entries.size { now.goes_back(at, move) == before.is_taken(at, named) }
  prove not now.is_spent(move)
  spec target = before.target_of(to)
  prove now.ends_of(move).1 == target
  prove every at, was in before.entries {
    if before.is_taken(at, named) {
      before.is_in(at, now.ends_of(move).0)
    } else {
      now.is_in(at, before.stories[was.filed_under].leads_to)
    }
  }

  // Only a story that the move started is emptied, and it's newer than the one that they left.
  if to is not none {
    spec first = before.stories[target].first_article
    prove before.is_in(first, target) and not before.is_taken(first, named)
    prove now.is_in(first, target) and not now.goes_back(first, move)
  }

  prove now.is_emptied_by_undoing(move) == (to is none)
  prove now.gainer_of(move) == now.ends_of(move).0
}
