// What an undo has to do, for the claims in src/ledger_undoing.stet, and then a proof that undoing
// a row of moves, latest first, puts every article back. None of it is built.
part of ledger

// The move that was made in that run, unless it was a batch, a merge or an undo.
pub spec fn Ledger.move_in(self, run: Int) -> Int? {
  @moves.find_where(move => move.run == run and move.kind is :standing | :undone)
}

// The article is in the story that the move was to, and that's the last move that it counts as
// moved by. Or else it's a reprint of one that goes back, or a repeat of one, which has been filed
// since the move and counts as moved by none.
pub spec fn Ledger.goes_back(self, article: Int, move: Int) -> Bool {
  claim if result { @is_in(article, @ends_of(move).1) }
  decreases max(article, 0)

  entry = @entries.get(article) else return false
  made = @moves.get(move) else return false
  if not @is_in(article, @ends_of(move).1) { return false }
  if entry.reprint_of is some(original) { return original < article and @goes_back(original, move) }
  if moved_by(entry, @moves).last() is some(last) { return last == move }
  entry.run > made.run and entry.repeats is some(text) and text < article and @goes_back(text, move)
}

// What the story that the move's articles left is now, and then the story that they went to.
spec fn Ledger.ends_of(self, number: Int) -> (Int, Int) {
  move = @moves.get(number) else return (0, 0)
  (@stories[move.from].leads_to, @stories[move.to].leads_to)
}

// The move's stories are already one, or none of its articles is left to go back.
spec fn Ledger.is_spent(self, move: Int) -> Bool {
  (home, away) = @ends_of(move)
  home == away or every at in 0..@entries.size { not @goes_back(at, move) }
}

spec fn Ledger.is_emptied_by_undoing(self, move: Int) -> Bool {
  every at in 0..@entries.size {
    if @is_in(at, @ends_of(move).1) { @goes_back(at, move) }
  }
}

// The story that has the move's articles once it's undone.
spec fn Ledger.gainer_of(self, move: Int) -> Int {
  (home, away) = @ends_of(move)
  if @is_emptied_by_undoing(move) { min(home, away) } else { home }
}

// The run was a move, and undoing it wouldn't unite two stories that another move has parted.
pub spec fn Ledger.can_undo(self, run: Int) -> Bool {
  move = @move_in(run) else return false
  (home, away) = @ends_of(move)
  @is_spent(move) or not @is_emptied_by_undoing(move) or every at, other in @moves {
    if at != move and other.kind == :standing {
      @ends_of(at) != (home, away) and @ends_of(at) != (away, home)
    }
  }
}

pub spec fn Ledger.has_undone(self, before: Ledger, run: Int) -> Bool {
  move = before.move_in(run) else return false
  if before.is_spent(move) { return self == before }

  (home, away) = before.ends_of(move)

  // Just those articles change, and only in where they are.
  @entries.size == before.entries.size
    and (every at, was in before.entries {
      spec now = @entries[at]
      if before.goes_back(at, move) {
        @is_in(at, before.gainer_of(move))
          and is_only_moved(was, now, before.moves.size)
          and now.earlier_moves == without_latest(moved_by(was, before.moves), move)
      } else {
        now == was
      }
    })
    and @has_successors_after_undoing(before, move)
    and @has_first_articles_after_undoing(before, move)
    // Just that move has been undone, and the undo is on record as the next run.
    and @moves.size == before.moves.size + 1
    and (every at, was in before.moves {
      @moves[at] == if at == move { Move { ..was, kind: :undone } } else { was }
    })
    and @moves[before.moves.size].run == before.runs()
    and @moves[before.moves.size].from == away
    and @moves[before.moves.size].to == home
    and @moves[before.moves.size].kind == :undo
}

// Every identifier leads where it did, unless a story was emptied, which merges the two.
spec fn Ledger.has_successors_after_undoing(self, before: Ledger, move: Int) -> Bool {
  (home, away) = before.ends_of(move)
  is_emptied = before.is_emptied_by_undoing(move)
  @stories.size == before.stories.size and every number, was in before.stories {
    spec is_united = is_emptied and (was.leads_to == home or was.leads_to == away)
    @stories[number].leads_to == (if is_united { min(home, away) } else { was.leads_to })
      and @stories[number].merged_in
        == (if is_emptied and number == max(home, away) { before.runs() } else { was.merged_in })
      and @began_in(number) == before.began_in(number)
  }
}

// The story that gains begins as its first-filed article, as does one whose first has left.
spec fn Ledger.has_first_articles_after_undoing(self, before: Ledger, move: Int) -> Bool {
  @stories.size == before.stories.size and every number, was in before.stories {
    spec first = @stories[number].first_article
    if number == before.gainer_of(move)
        or (@is_live(number) and before.goes_back(was.first_article, move)) {
      @is_first_filed(first, number)
    } else {
      first == was.first_article
    }
  }
}

// All is as it was in `before`, but for the record of later moves, each of which has been undone.
spec fn Ledger.is_back_to(self, before: Ledger) -> Bool {
  @entries.size == before.entries.size
    and @stories.size >= before.stories.size
    and @moves.size >= before.moves.size
    and (every number, was in before.stories { @stories[number].leads_to == was.leads_to })
    and (every at, was in before.entries {
      spec now = @entries[at]
      @is_in(at, before.stories[was.filed_under].leads_to)
        and now.run == was.run
        and now.reprint_of == was.reprint_of
        and moved_by(now, @moves) == moved_by(was, before.moves)
    })
    and every at, move in @moves {
      if at < before.moves.size { move == before.moves[at] } else { move.kind != :standing }
    }
}

// Just after the last move of a row, the ledger is back to what that move left.
pub proof fn is_back_to_itself(ledger: Ledger) { claim ledger.is_back_to(ledger) }

// Once it's back to what a move left, that move can be undone, and it's then back to what came
// before.
pub proof fn undo_goes_back_one_move(
  before: Ledger,
  named: [ArticleNumber],
  to: StoryNumber?,
  run: Int,
  moved: Ledger,
  now: Ledger,
  after: Ledger,
) {
  require before.can_move(named, to), moved.has_moved(before, named, to), moved != before
  require if to is some(story) { story < before.stories.size }
  require run == before.runs(), now.is_back_to(moved)
  claim now.can_undo(run)
  claim if after.has_undone(now, run) { after.is_back_to(before) }

  spec move = before.moves.size
  prove now.move_in(run) == move
  prove every at, was in before.entries {
    moved_by(now.entries[at], now.moves)
      == moved_by(was, before.moves) + if before.is_taken(at, named) { [move] } else { [] }
  }

  // Just the move's own articles go back, since nothing has been filed after it.
  prove every at in 0..before.entries.size {
    if before.entries[at].reprint_of is none {
      now.goes_back(at, move) == before.is_taken(at, named)
    }
  }

  prove every at in 0..before.entries.size { now.goes_back(at, move) == before.is_taken(at, named) }
  prove not now.is_spent(move)
  spec target = before.target_of(to)
  prove now.ends_of(move).1 == target
  prove every at, was in before.entries {
    if before.is_taken(at, named) {
      before.is_in(at, now.ends_of(move).0)
    } else {
      now.is_in(at, before.stories[was.filed_under].leads_to)
    }
  }

  // Only a story that the move started is emptied, and it's newer than the one that they left.
  if to is not none {
    spec first = before.stories[target].first_article
    prove before.is_in(first, target) and not before.is_taken(first, named)
    prove now.is_in(first, target) and not now.goes_back(first, move)
  }

  prove now.is_emptied_by_undoing(move) == (to is none)
  prove now.gainer_of(move) == now.ends_of(move).0
}
