// How an editor's move or undo changes the ledger.
part of ledger

pub table BadMove   | message: Str {
  different_stories | "the articles are in different stories"
  empties_story     | "that would leave the story empty, so use `threads merge` instead"
}

// Moves the named articles and their copies to the story that `to` leads to, or else to a new one,
// as the next run. Returns none, and changes nothing, if they're there already.
pub fn Ledger.move(edit self, named: [ArticleNumber], to: StoryNumber?) -> Move? {
  require not named.is_empty()
  require if to is some(story) { story < @stories.size }
  proved require @has_articles(named)

  claim if fails { identical(self, old self) }
  claim succeeds == (old self).can_move(named, to)
  claim if succeeds { @has_moved(old self, named, to) }
  claim if succeeds {
    match result {
      none => identical(self, old self)
      some(move) => self != old self and (old self).is_live(move.from) and @is_live(move.to)
    }
  }

  from = @story_of(named[0])
  if named.any(article => @story_of(article) != from) { fail BadMove.different_stories }
  target = if to is some(story) { @successor(story) } else { @stories.size }
  if target == from { return none }

  is_taken = @with_copies(named)
  first_left = @first_left(from, is_taken) else fail BadMove.empties_story
  first_taken = is_taken.find(true) else panic("an article is named")
  move = Move { run: @runs(), from, to: target }
  if is_taken[@stories[from].first_article] { @begin_as(from, first_left) }
  if to is none {
    @stories.push(Story {
      leads_to: target,
      first_article: first_taken,
      merged_in: none,
      began_in: move.run,
    })
  }

  carry_out(move, undone: none, is_taken, edit @entries, edit @moves)
  move
}

// Returns the moves that the article counts as moved by, in order.
fn moves_of(entry: Entry, moves: [Move]) -> List<MoveNumber> {
  claim result == moved_by(entry, moves)

  var numbers = copy entry.earlier_moves
  if entry.last_move is some(last) and moves[last].kind != :undo { numbers.push(last) }
  numbers
}

// Returns the first-filed of the story's articles that aren't taken.
fn Ledger.first_left(self, story: StoryNumber, is_taken: [Bool]) -> ArticleNumber? {
  claim if result is some(first) { @is_in(first, story) and not is_taken[first] }
  claim every at in 0..(result else @entries.size) {
    if @is_in(at, story) { is_taken[at] }
  }

  List.filled_by(@entries.size, at => @story_of(at) == story and not is_taken[at]).find(true)
}

// Changes what the story "began as", but not the run that it began in.
fn Ledger.begin_as(edit self, story: StoryNumber, article: ArticleNumber) {
  proved require @is_in(article, story)
  claim @has_begun_as(old self, story, article)

  @stories[story] = Story { ..@stories[story], first_article: article, began_in: @began_in(story) }
}

fn Ledger.begin_as_first_filed(edit self, story: StoryNumber) {
  claim story < @stories.size and @has_begun_as(old self, story, @stories[story].first_article)
  claim @is_first_filed(@stories[story].first_article, story)

  first = @entries.find_where(entry => @successor(entry.filed_under) == story)
  @begin_as(story, first else panic("no story is empty"))
}

spec fn Ledger.has_begun_as(self, before: Ledger, story: Int, article: Int) -> Bool {
  @entries == before.entries
    and @moves == before.moves
    and @stories.size == before.stories.size
    and every number, was in before.stories {
      spec now = @stories[number]
      now.leads_to == was.leads_to
        and now.merged_in == was.merged_in
        and @began_in(number) == before.began_in(number)
        and now.first_article == if number == story { article } else { was.first_article }
    }
}

// If the move is an undo, `undone` is the one that it takes back.
fn carry_out(
  move: Move,
  undone: MoveNumber?,
  is_taken: [Bool],
  edit entries: List<Entry>,
  edit moves: List<Move>,
) {
  claim moves == old moves + [move] and entries.size == (old entries).size
  claim every at, was in old entries {
    spec now = entries[at]
    if is_taken[at] {
      is_only_moved(was, now, (old moves).size)
        and now.filed_under == move.to
        and now.earlier_moves == without_latest(moved_by(was, old moves), undone)
    } else {
      now == was
    }
  }

  for at, edit entry in entries {
    if not is_taken[at] { continue }
    var earlier = moves_of(entry, moves)
    if earlier.last() == undone { _ = earlier.pop() }
    entry.earlier_moves = earlier
    entry.filed_under = move.to
    entry.last_move = moves.size
  }

  moves.push(move)
}

// Returns true for each article that's named, or has the same original as one that is.
fn Ledger.with_copies(self, named: [ArticleNumber]) -> List<Bool> {
  claim result.size == @entries.size
  claim every at, is_taken in result { is_taken == @is_taken(at, named) }

  originals = @originals()
  chosen = Set.of(named.map(article => originals[article]))
  originals.map(original => chosen.has(original))
}

// The article is named, or is the original or a reprint of one that is, or another reprint of that
// original.
pub spec fn Ledger.is_taken(self, article: Int, named: [ArticleNumber]) -> Bool {
  any other in named {
    0 <= article < @entries.size
      and other < @entries.size
      and (@entries[article].reprint_of else article) == (@entries[other].reprint_of else other)
  }
}

// The article is in that story now.
pub spec fn Ledger.is_in(self, article: Int, story: Int) -> Bool {
  0 <= article < @entries.size and @stories[@entries[article].filed_under].leads_to == story
}

spec fn Ledger.is_first_filed(self, article: Int, story: Int) -> Bool {
  @is_in(article, story) and every at in 0..article { not @is_in(at, story) }
}

// The story that a move is to. With no `to`, that's the next to be started.
pub spec fn Ledger.target_of(self, to: StoryNumber?) -> Int {
  if to is some(number) and number < @stories.size {
    @stories[number].leads_to
  } else {
    @stories.size
  }
}

// The articles are of one story, which is either the target, or has another that would stay.
pub spec fn Ledger.can_move(self, named: [ArticleNumber], to: StoryNumber?) -> Bool {
  first = named.first() else return false
  entry = @entries.get(first) else return false
  from = @stories[entry.filed_under].leads_to
  (every article in named { @is_in(article, from) })
    and (from == @target_of(to)
      or any at in 0..@entries.size { @is_in(at, from) and not @is_taken(at, named) })
}

// The entry differs only in where it is and in its moves, the last of which is that one.
spec fn is_only_moved(was: Entry, now: Entry, move: Int) -> Bool {
  now.last_move is some(last)
    and last == move
    and now == Entry {
      ..was,
      filed_under: now.filed_under,
      last_move: last,
      earlier_moves: now.earlier_moves,
    }
}

// The moves that have taken the article, and that no undo has taken it back from, in order.
spec fn moved_by(entry: Entry, moves: [Move]) -> [Int] {
  if entry.last_move is some(last) and moves.get(last) is some(move) and move.kind != :undo {
    entry.earlier_moves + [last]
  } else {
    entry.earlier_moves
  }
}

spec fn without_latest(moves: [Int], undone: Int?) -> [Int] {
  if moves.size > 0 and moves.last() == undone { moves[..moves.size - 1] } else { moves }
}

pub spec fn Ledger.has_moved(
  self,
  before: Ledger,
  named: [ArticleNumber],
  to: StoryNumber?,
) -> Bool {
  target = before.target_of(to)
  if every article in named { before.is_in(article, target) } { return self == before }

  // Just those articles change, and only in where they are.
  @entries.size == before.entries.size
    and (every at, was in before.entries {
      spec now = @entries[at]
      if before.is_taken(at, named) {
        @is_in(at, target)
          and is_only_moved(was, now, before.moves.size)
          and now.earlier_moves == moved_by(was, before.moves)
      } else {
        now == was
      }
    })
    // Every identifier leads where it did, and a new story gets the next.
    and @stories.size == before.stories.size + (if to is none { 1 } else { 0 })
    and (every number, was in before.stories {
      @stories[number].leads_to == was.leads_to and @stories[number].merged_in == was.merged_in
    })
    // A story began as the same article unless that has left it, and otherwise as its first-filed.
    and (every number, story in @stories {
      if before.stories.get(number) is some(was)
          and not (was.leads_to == number and before.is_taken(was.first_article, named)) {
        story.first_article == was.first_article
      } else {
        @is_in(story.first_article, number)
          and every at in 0..story.first_article { not @is_in(at, number) }
      }
    })
    // Only a new story has begun in this run.
    and (every number in 0..@stories.size {
      @began_in(number)
        == if number < before.stories.size { before.began_in(number) } else { before.runs() }
    })
    // The move is on record as the next run, after all of the earlier moves.
    and @moves.size == before.moves.size + 1
    and @moves[..before.moves.size] == before.moves
    and @moves[before.moves.size].run == before.runs()
    and @moves[before.moves.size].to == target
    and @moves[before.moves.size].kind == :standing
    and every article in named { before.is_in(article, @moves[before.moves.size].from) }
}
