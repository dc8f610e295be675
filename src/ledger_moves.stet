// How an editor's move or undo changes the ledger, and which stories it keeps apart afterward.
part of ledger

pub table BadMove   | message: Str {
  different_stories | "the articles are in different stories"
  empties_story     | "that would leave the story empty, so use `threads merge` instead"
}

pub table BadUndo | message: Str {
  no_such_run     | "there's no such run, and only a move can be undone"
  not_a_move      | "that run wasn't a move, and only a move can be undone"
  unites_parted   | "that would empty a story that another move has parted, so use `threads merge`"
}

// Moves the named articles and their copies to the story that `to` leads to, or else to a new one,
// as the next run. Returns none, and changes nothing, if they're there already.
pub fn Ledger.move(edit self, named: [ArticleNumber], to: StoryNumber?) -> Move? {
  require not named.is_empty(), every article in named { article < @entries.size }
  require if to is some(story) { story < @stories.size }

  claim if fails { identical(self, old self) }
  claim succeeds == (old self).can_move(named, to)
  claim if succeeds { @has_moved(old self, named, to) }
  claim if succeeds {
    match result {
      none => identical(self, old self)
      some(move) => self != old self and (old self).is_live(move.from) and @is_live(move.to)
    }
  }

  from = @story_of(named[0])
  if named.any(article => @story_of(article) != from) { fail BadMove.different_stories }
  target = if to is some(story) { @successor(story) } else { @stories.size }
  if target == from { return none }

  is_taken = @with_copies(named)
  first_left = @first_left(from, is_taken) else fail BadMove.empties_story
  first_taken = is_taken.find(true) else panic("an article is named")
  move = Move { run: @runs(), from, to: target }
  if is_taken[@stories[from].first_article] { @begin_as(from, first_left) }
  if to is none {
    @stories.push(Story {
      leads_to: target,
      first_article: first_taken,
      merged_in: none,
      began_in: move.run,
    })
  }

  carry_out(move, is_taken, edit @entries, edit @moves)
  move
}

// Takes back the move that was made in that run, as the next run. Returns none, and changes
// nothing, if its two stories are one by now, or if all of its articles have been moved again.
pub fn Ledger.undo(edit self, run: Int) -> Move? {
  if not (0 <= run < @runs()) { fail BadUndo.no_such_run }
  number =
    @moves.find_where(move => move.run == run and move.kind != :undo) else fail BadUndo.not_a_move
  (from, to) = (@successor(@moves[number].to), @successor(@moves[number].from))

  // A reprint goes with its original, even if it was filed after the move.
  is_taken = @originals().map(original => @entries[original].last_move == number)
  if from == to or not is_taken.has(true) { return none }

  undo = Move { run: @runs(), from, to, kind: :undo }
  if @first_left(from, is_taken) is some(first_left) {
    if is_taken[@stories[from].first_article] { @begin_as(from, first_left) }
  } else {
    // No story may be left empty, so the two become one, but not against another move's parting.
    others = @moves[..number] + @moves[number + 1..]
    if are_parted(@stories, others, from, to) { fail BadUndo.unites_parted }
    _ = @merge(from, to, undo.run)
  }

  @moves[number].kind = :undone
  carry_out(undo, is_taken, edit @entries, edit @moves)
  @begin_as_first_filed(@successor(to))
  undo
}

// Returns the first-filed of the story's articles that aren't taken.
fn Ledger.first_left(self, story: StoryNumber, is_taken: [Bool]) -> ArticleNumber? {
  List.filled_by(@entries.size, at => @story_of(at) == story and not is_taken[at]).find(true)
}

// Changes what the story "began as", but not the run that it began in.
fn Ledger.begin_as(edit self, story: StoryNumber, article: ArticleNumber) {
  proved require @is_in(article, story)

  @stories[story] = Story { ..@stories[story], first_article: article, began_in: @began_in(story) }
}

fn Ledger.begin_as_first_filed(edit self, story: StoryNumber) {
  first = @entries.find_where(entry => @successor(entry.filed_under) == story)
  @begin_as(story, first else panic("no story is empty"))
}

fn carry_out(move: Move, is_taken: [Bool], edit entries: List<Entry>, edit moves: List<Move>) {
  for at, edit entry in entries {
    if is_taken[at] {
      entry.filed_under = move.to
      entry.last_move = moves.size
    }
  }

  moves.push(move)
}

// Returns true for each article that's named, or has the same original as one that is.
fn Ledger.with_copies(self, named: [ArticleNumber]) -> List<Bool> {
  claim result.size == @entries.size
  claim every at, is_taken in result { is_taken == @is_taken(at, named) }

  originals = @originals()
  chosen = Set.of(named.map(article => originals[article]))
  originals.map(original => chosen.has(original))
}

// The article is named, or is the original or a reprint of one that is, or another reprint of that
// original.
pub spec fn Ledger.is_taken(self, article: Int, named: [ArticleNumber]) -> Bool {
  any other in named {
    0 <= article < @entries.size
      and other < @entries.size
      and (@entries[article].reprint_of else article) == (@entries[other].reprint_of else other)
  }
}

// The article is in that story now.
pub spec fn Ledger.is_in(self, article: Int, story: Int) -> Bool {
  0 <= article < @entries.size and @stories[@entries[article].filed_under].leads_to == story
}

// The story that a move is to. With no `to`, that's the next to be started.
pub spec fn Ledger.target_of(self, to: StoryNumber?) -> Int {
  if to is some(number) and number < @stories.size {
    @stories[number].leads_to
  } else {
    @stories.size
  }
}

// The articles are of one story, which is either the target, or has another that would stay.
pub spec fn Ledger.can_move(self, named: [ArticleNumber], to: StoryNumber?) -> Bool {
  first = named.first() else return false
  entry = @entries.get(first) else return false
  from = @stories[entry.filed_under].leads_to
  (every article in named { @is_in(article, from) })
    and (from == @target_of(to)
      or any at in 0..@entries.size { @is_in(at, from) and not @is_taken(at, named) })
}

pub spec fn Ledger.has_moved(
  self,
  before: Ledger,
  named: [ArticleNumber],
  to: StoryNumber?,
) -> Bool {
  target = before.target_of(to)
  if every article in named { before.is_in(article, target) } { return self == before }

  // Just those articles change, and only in where they are.
  @entries.size == before.entries.size
    and (every at, was in before.entries {
      spec now = @entries[at]
      if before.is_taken(at, named) {
        @is_in(at, target)
          and now.last_move == before.moves.size
          and now == Entry { ..was, filed_under: now.filed_under, last_move: now.last_move }
      } else {
        now == was
      }
    })
    // Every identifier leads where it did, and a new story gets the next.
    and @stories.size == before.stories.size + (if to is none { 1 } else { 0 })
    and (every number, was in before.stories {
      @stories[number].leads_to == was.leads_to and @stories[number].merged_in == was.merged_in
    })
    // A story began as the same article unless that has left it, and otherwise as its first-filed.
    and (every number, story in @stories {
      if before.stories.get(number) is some(was)
          and not (was.leads_to == number and before.is_taken(was.first_article, named)) {
        story.first_article == was.first_article
      } else {
        @is_in(story.first_article, number)
          and every at in 0..story.first_article { not @is_in(at, number) }
      }
    })
    // Only a new story has begun in this run.
    and (every number in 0..@stories.size {
      @began_in(number)
        == if number < before.stories.size { before.began_in(number) } else { before.runs() }
    })
    // The move is on record as the next run, after all of the earlier moves.
    and @moves.size == before.moves.size + 1
    and @moves[..before.moves.size] == before.moves
    and @moves[before.moves.size].run == before.runs()
    and @moves[before.moves.size].to == target
    and @moves[before.moves.size].kind == :standing
    and every article in named { before.is_in(article, @moves[before.moves.size].from) }
}

// Keeps each of the stories in turn, unless it has been parted from one that's kept already.
pub fn Ledger.without_parted(self, candidates: [StoryNumber]) -> List<StoryNumber> {
  keep_unparted(@stories, @moves, candidates)
}

fn keep_unparted(stories: [Story], moves: [Move], candidates: [StoryNumber]) -> List<StoryNumber> {
  claim result.first() == candidates.first() and every story in result { candidates.has(story) }
  claim if candidates.all_distinct(story => story) { result.all_distinct(story => story) }

  // No two of them have been parted, and none is passed over for any other reason.
  claim are_unparted(stories, moves, result)
  claim every story in candidates {
    result.has(story) or any other in result { are_parted(stories, moves, story, other) }
  }

  var kept = List<StoryNumber>()
  for story in candidates {
    if not kept.any(other => are_parted(stories, moves, story, other)) { kept.push(story) }
  }

  kept
}

// No standing move was between two of these stories, or between any that they have absorbed.
spec fn are_unparted(stories: [Story], moves: [Move], group: [StoryNumber]) -> Bool {
  every move in moves {
    if move.kind == :standing and move.from < stories.size and move.to < stories.size {
      spec (from, to) = (stories[move.from].leads_to, stories[move.to].leads_to)
      from == to or not (group.has(from) and group.has(to))
    }
  }
}

// A standing move parts its two stories, and whichever they have been merged into since.
fn are_parted(stories: [Story], moves: [Move], one: StoryNumber, other: StoryNumber) -> Bool {
  moves.any(move => {
    (from, to) = (stories[move.from].leads_to, stories[move.to].leads_to)
    move.kind == :standing and ((from == one and to == other) or (from == other and to == one))
  })
}

// The two stories of each standing move are still apart, unless an editor had already made them
// one.
pub spec fn Ledger.keeps_partings(self, before: Ledger) -> Bool {
  @stories.size >= before.stories.size and every move in before.moves {
    if move.kind == :standing
        and before.stories[move.from].leads_to != before.stories[move.to].leads_to {
      @stories[move.from].leads_to != @stories[move.to].leads_to
    }
  }
}

pub proof fn merging_keeps_partings(
  before: Ledger,
  after: Ledger,
  chosen: [StoryNumber],
  run: Int,
) {
  require chosen.size > 0, are_unparted(before.stories, before.moves, chosen)
  require has_merged(before.stories, after.stories, chosen[0], chosen[1..], run)
  claim after.keeps_partings(before)
}
