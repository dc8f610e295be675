// How an editor's move changes the ledger, and the steps that an undo shares with it.
part of ledger

pub table BadMove   | message: Str {
  different_stories | "the articles are in different stories"
  empties_story     | "that would leave the story empty, so use `threads merge` instead"
}

// Moves the named articles and their copies to the story that `to` leads to, or else to a new one,
// as the next run. Returns none, and changes nothing, if they're there already.
pub fn Ledger.move(edit self, named: [ArticleNumber], to: StoryNumber?) -> Move? {
  require not named.is_empty()
  require if to is some(story) { story < @stories.size }
  proved require @has_articles(named)

  claim if fails { identical(self, old self) }
  claim succeeds == (old self).can_move(named, to)
  claim if succeeds { @has_moved(old self, named, to) }
  claim if succeeds {
    match result {
      none => identical(self, old self)
      some(move) => self != old self and (old self).is_live(move.from) and @is_live(move.to)
    }
  }

  from = @story_of(named[0])
  if named.any(article => @story_of(article) != from) { fail BadMove.different_stories }
  target = if to is some(story) { @successor(story) } else { @stories.size }
  if target == from { return none }

  is_taken = @with_copies(named)
  first_left = @first_left(from, is_taken) else fail BadMove.empties_story
  first_taken = is_taken.find(true) else panic("an article is named")
  move = Move { run: @runs(), from, to: target }
  if is_taken[@stories[from].first_article] { @begin_as(from, first_left) }
  if to is none {
    @stories.push(Story {
      leads_to: target,
      first_article: first_taken,
      merged_in: none,
      began_in: move.run,
    })
  }

  carry_out(move, undone: none, is_taken, edit @entries, edit @moves)
  move
}

// Returns true for each article that's named, or has the same original as one that is.
fn Ledger.with_copies(self, named: [ArticleNumber]) -> List<Bool> {
  claim result.size == @entries.size
  claim every at, is_taken in result { is_taken == @is_taken(at, named) }

  originals = @originals()
  chosen = Set.of(named.map(article => originals[article]))
  originals.map(original => chosen.has(original))
}

// Returns the first-filed of the story's articles that aren't taken.
fn Ledger.first_left(self, story: StoryNumber, is_taken: [Bool]) -> ArticleNumber? {
  claim if result is some(first) { @is_in(first, story) and not is_taken[first] }
  claim every at in 0..(result else @entries.size) {
    if @is_in(at, story) { is_taken[at] }
  }

  List.filled_by(@entries.size, at => @story_of(at) == story and not is_taken[at]).find(true)
}

// Changes what the story "began as", but not the run that it began in.
fn Ledger.begin_as(edit self, story: StoryNumber, article: ArticleNumber) {
  proved require @is_in(article, story)
  claim @has_begun_as(old self, story, article)

  @stories[story] = Story { ..@stories[story], first_article: article, began_in: @began_in(story) }
}

fn Ledger.begin_as_first_filed(edit self, story: StoryNumber) {
  claim story < @stories.size and @has_begun_as(old self, story, @stories[story].first_article)
  claim @is_first_filed(@stories[story].first_article, story)

  first = @entries.find_where(entry => @successor(entry.filed_under) == story)
  @begin_as(story, first else panic("no story is empty"))
}

// If the move is an undo, `undone` is the one that it takes back.
fn carry_out(
  move: Move,
  undone: MoveNumber?,
  is_taken: [Bool],
  edit entries: List<Entry>,
  edit moves: List<Move>,
) {
  claim moves == old moves + [move] and entries.size == (old entries).size
  claim every at, was in old entries {
    spec now = entries[at]
    if is_taken[at] {
      is_only_moved(was, now, (old moves).size)
        and now.filed_under == move.to
        and now.earlier_moves == without_latest(moved_by(was, old moves), undone)
    } else {
      now == was
    }
  }

  for at, edit entry in entries {
    if not is_taken[at] { continue }
    var earlier = moves_of(entry, moves)
    if earlier.last() == undone { _ = earlier.pop() }
    entry.earlier_moves = earlier
    entry.filed_under = move.to
    entry.last_move = moves.size
  }

  moves.push(move)
}

// Returns the moves that the article counts as moved by, in order.
fn moves_of(entry: Entry, moves: [Move]) -> List<MoveNumber> {
  claim result == moved_by(entry, moves)

  var numbers = copy entry.earlier_moves
  if entry.last_move is some(last) and moves[last].kind != :undo { numbers.push(last) }
  numbers
}
