// How an editor's undo changes the ledger. It's carried out as a move back, by the steps in
// src/ledger_moves.stet.
part of ledger

pub table BadUndo | message: Str {
  no_such_run     | "there's no such run, and only a move can be undone"
  not_a_move      | "that run wasn't a move, and only a move can be undone"
  unites_parted   | "that would empty a story that another move has parted, so use `threads merge`"
}

// Takes back the move that was made in that run, as the next run. Returns none, and changes
// nothing, if its two stories are one by now, or if none of its articles is left to go back.
pub fn Ledger.undo(edit self, run: Int) -> Move? {
  claim if fails { identical(self, old self) }
  claim succeeds == (old self).can_undo(run)
  claim if succeeds { @has_undone(old self, run) }
  claim @keeps_other_partings(old self, run)
  claim if succeeds {
    match result {
      none => identical(self, old self)
      some(undo) => self != old self and @moves.last() == undo
    }
  }

  if not (0 <= run < @runs()) { fail BadUndo.no_such_run }
  number =
    @moves.find_where(move => move.run == run and move.kind != :undo) else fail BadUndo.not_a_move
  (from, to) = (@successor(@moves[number].to), @successor(@moves[number].from))
  is_taken = @going_back(number)
  if from == to or not is_taken.has(true) { return none }

  undo = Move { run: @runs(), from, to, kind: :undo }
  prove @ends_of(number) == (to, from) and not @is_spent(number)
  if @first_left(from, is_taken) is some(first_left) {
    prove not @is_emptied_by_undoing(number)
    if is_taken[@stories[from].first_article] { @begin_as(from, first_left) }
  } else {
    // No story may be left empty, so the two become one, but not against another move's parting.
    prove @is_emptied_by_undoing(number)
    others = @moves[..number] + @moves[number + 1..]
    if are_parted(@stories, others, from, to) { fail BadUndo.unites_parted }
    _ = @merge(from, to, undo.run)
  }

  prove @has_successors_after_undoing(old self, number)
  @moves[number].kind = :undone
  carry_out(undo, undone: number, is_taken, edit @entries, edit @moves)
  gainer = @successor(to)
  prove gainer == (old self).gainer_of(number)
  spec lost_first =
    gainer != from and @is_live(from) and is_taken[(old @stories)[from].first_article]
  prove if lost_first { @is_first_filed(@stories[from].first_article, from) }
  @begin_as_first_filed(gainer)

  prove if lost_first { @is_first_filed(@stories[from].first_article, from) }
  prove @has_successors_after_undoing(old self, number)
  prove @has_first_articles_after_undoing(old self, number)
  proof undoing_keeps_other_partings(old self, self, run)
  undo
}

// Returns true for each article that undoing the move takes back.
fn Ledger.going_back(self, move: MoveNumber) -> List<Bool> {
  require move < @moves.size
  claim result.size == @entries.size
  claim every at in 0..result.size { result[at] == @goes_back(at, move) }

  away = @successor(@moves[move].to)
  var is_taken = List<Bool>()
  for at, entry in @entries {
    is_taken.push(
      @story_of(at) == away
        and if entry.reprint_of is some(original) {
          is_taken[original]
        } else if moves_of(entry, @moves).last() is some(last) {
          last == move
        } else {
          entry.run > @moves[move].run and entry.repeats is some(text) and is_taken[text]
        }
    )
  }

  is_taken
}
