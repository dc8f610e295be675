// What a move has to do, for the claims in src/ledger_moves.stet. None of it is built.
part of ledger

// The article is named, or is the original or a reprint of one that is, or another reprint of that
// original.
pub spec fn Ledger.is_taken(self, article: Int, named: [ArticleNumber]) -> Bool {
  any other in named {
    0 <= article < @entries.size
      and other < @entries.size
      and (@entries[article].reprint_of else article) == (@entries[other].reprint_of else other)
  }
}

// The story that a move is to. With no `to`, that's the next to be started.
pub spec fn Ledger.target_of(self, to: StoryNumber?) -> Int {
  if to is some(number) and number < @stories.size {
    @stories[number].leads_to
  } else {
    @stories.size
  }
}

// The articles are of one story, which is either the target, or has another that would stay.
pub spec fn Ledger.can_move(self, named: [ArticleNumber], to: StoryNumber?) -> Bool {
  first = named.first() else return false
  entry = @entries.get(first) else return false
  from = @stories[entry.filed_under].leads_to
  (every article in named { @is_in(article, from) })
    and (from == @target_of(to)
      or any at in 0..@entries.size { @is_in(at, from) and not @is_taken(at, named) })
}

pub spec fn Ledger.has_moved(
  self,
  before: Ledger,
  named: [ArticleNumber],
  to: StoryNumber?,
) -> Bool {
  target = before.target_of(to)
  if every article in named { before.is_in(article, target) } { return self == before }

  // Just those articles change, and only in where they are.
  @entries.size == before.entries.size
    and (every at, was in before.entries {
      spec now = @entries[at]
      if before.is_taken(at, named) {
        @is_in(at, target)
          and is_only_moved(was, now, before.moves.size)
          and now.earlier_moves == moved_by(was, before.moves)
      } else {
        now == was
      }
    })
    // Every identifier leads where it did, and a new story gets the next.
    and @stories.size == before.stories.size + (if to is none { 1 } else { 0 })
    and (every number, was in before.stories {
      @stories[number].leads_to == was.leads_to and @stories[number].merged_in == was.merged_in
    })
    // A story began as the same article unless that has left it, and otherwise as its first-filed.
    and (every number, story in @stories {
      if before.stories.get(number) is some(was)
          and not (was.leads_to == number and before.is_taken(was.first_article, named)) {
        story.first_article == was.first_article
      } else {
        @is_in(story.first_article, number)
          and every at in 0..story.first_article { not @is_in(at, number) }
      }
    })
    // Only a new story has begun in this run.
    and (every number in 0..@stories.size {
      @began_in(number)
        == if number < before.stories.size { before.began_in(number) } else { before.runs() }
    })
    // The move is on record as the next run, after all of the earlier moves.
    and @moves.size == before.moves.size + 1
    and @moves[..before.moves.size] == before.moves
    and @moves[before.moves.size].run == before.runs()
    and @moves[before.moves.size].to == target
    and @moves[before.moves.size].kind == :standing
    and every article in named { before.is_in(article, @moves[before.moves.size].from) }
}

// The entry differs only in where it is and in its moves, the last of which is that one.
spec fn is_only_moved(was: Entry, now: Entry, move: Int) -> Bool {
  now.last_move is some(last)
    and last == move
    and now == Entry {
      ..was,
      filed_under: now.filed_under,
      last_move: last,
      earlier_moves: now.earlier_moves,
    }
}

// The moves that have taken the article, and that no undo has taken it back from, in order.
spec fn moved_by(entry: Entry, moves: [Move]) -> [Int] {
  if entry.last_move is some(last) and moves.get(last) is some(move) and move.kind != :undo {
    entry.earlier_moves + [last]
  } else {
    entry.earlier_moves
  }
}

spec fn without_latest(moves: [Int], undone: Int?) -> [Int] {
  if moves.size > 0 and moves.last() == undone { moves[..moves.size - 1] } else { moves }
}

spec fn Ledger.is_first_filed(self, article: Int, story: Int) -> Bool {
  @is_in(article, story) and every at in 0..article { not @is_in(at, story) }
}

spec fn Ledger.has_begun_as(self, before: Ledger, story: Int, article: Int) -> Bool {
  @entries == before.entries
    and @moves == before.moves
    and @stories.size == before.stories.size
    and every number, was in before.stories {
      spec now = @stories[number]
      now.leads_to == was.leads_to
        and now.merged_in == was.merged_in
        and @began_in(number) == before.began_in(number)
        and now.first_article == if number == story { article } else { was.first_article }
    }
}
