import ./fixtures { article_by }

fn ledger_with_stories(count: Int) -> Ledger {
  var ledger = Ledger.new()
  for _ in 0..count { _ = ledger.start_story(article_by("a"), 0) }
  ledger
}

test "an identifier leads through several merges to the oldest story" {
  var ledger = ledger_with_stories(4)
  ledger.join_story(article_by("b"), 0, 3)
  expect ledger.merge(2, 3, 1) == 2
  expect ledger.merge(2, 0, 2) == 0

  expect ledger.stories.map(story => story.leads_to) == [0, 1, 0, 0]
  expect ledger.stories.map(story => story.merged_in) == [none, none, 2, 1]
  expect ledger.members() == [[0, 2, 3, 4], [1], [], []]
}

test "a merged story's identifier isn't given out again" {
  var ledger = ledger_with_stories(2)
  _ = ledger.merge(0, 1, 0)
  expect ledger.start_story(article_by("a"), 1) == 2
}

test "reprints add no source, but an outlet's own article does" {
  var ledger = ledger_with_stories(1)
  expect ledger.add_reprint(article_by("b"), 0, 0) == 0
  expect ledger.add_reprint(article_by("c"), 0, 1) == 0
  ledger.join_story(article_by("a"), 0, 0)
  expect ledger.entries.map(entry => entry.reprint_of) == [none, 0, 0, none]
  expect ledger.sources()[0].keys() == ["a"]

  ledger.join_story(article_by("b"), 0, 0)
  expect ledger.sources()[0].keys() == ["a", "b"]
}

test "a reprint follows its original into a merged story" {
  var ledger = ledger_with_stories(2)
  _ = ledger.merge(0, 1, 0)
  expect ledger.add_reprint(article_by("b"), 1, 1) == 0
  expect ledger.sources().map(sources => sources.size) == [1, 0]
}

fn Ledger.first_articles(self) -> List<ArticleNumber> { @stories.map(story => story.first_article) }

// The first story has articles 0, 2, 3 and 4, of which the last two are reprints of 2.
fn ledger_with_reprints() -> Ledger {
  var ledger = ledger_with_stories(2)
  ledger.join_story(article_by("b"), 0, 0)
  _ = ledger.add_reprint(article_by("c"), 0, 2)
  _ = ledger.add_reprint(article_by("d"), 0, 3)
  ledger
}

test "naming an original or any of its reprints moves them all, as a run" {
  var ledger = ledger_with_reprints()
  named: List<ArticleNumber> = each([2], [3], [4], [4, 2, 4])
  expect ledger.move(named, none) == Move { run: 1, from: 0, to: 2 }
  expect ledger.members() == [[0], [1], [2, 3, 4]] and ledger.runs() == 2
  expect ledger.first_articles() == [0, 1, 2] and ledger.began_in(2) == 1
  expect ledger.add_reprint(article_by("e"), 2, 4) == 2
}

test "a story begins as its first-filed article only once its first has left" {
  var ledger = ledger_with_stories(2)
  ledger.join_story(article_by("b"), 1, 0)
  ledger.join_story(article_by("b"), 1, 1)
  _ = ledger.move([0], 1)
  expect ledger.first_articles() == [2, 1] and ledger.began_in(0) == 0
  _ = ledger.move([1], 0)
  expect ledger.first_articles() == [2, 0]
}

test "an absorbed story's identifier stays with its successor when its articles leave" {
  var ledger = ledger_with_stories(3)
  _ = ledger.merge(0, 1, 0)
  expect ledger.move([1], 2) == Move { run: 1, from: 0, to: 2 }
  expect ledger.members() == [[0], [], [1, 2]] and ledger.successor(1) == 0
  expect ledger.move([2], 1) == Move { run: 2, from: 2, to: 0 }
  expect bytes.try_decode<Ledger>(bytes.encode(ledger)) == ledger
}

test "a move that's refused, or has nothing to do, changes nothing" {
  var ledger = ledger_with_reprints()
  expect ledger.move([0, 1], each(none, 0, 1)) fails :different_stories
  expect ledger.move([0, 3], each(none, 1)) fails :empties_story
  expect ledger.move([0, 3], 0) is none
  expect ledger == ledger_with_reprints()
}

// The second and third stories are parted.
fn ledger_with_parting() -> Ledger {
  var ledger = ledger_with_stories(4)
  ledger.join_story(article_by("b"), 0, 1)
  _ = ledger.move([4], 2)
  ledger
}

test "of two parted stories, the later candidate is passed over" {
  ledger = ledger_with_parting()
  expect ledger.without_parted([1, 2, 3]) == [1, 3]
  expect ledger.without_parted([0, 2, 1, 3]) == [0, 2, 3]
  expect ledger.without_parted([3, 0, 1]) == [3, 0, 1]
}

test "a successor inherits its stories' partings, until an editor unites the two" {
  var ledger = ledger_with_parting()
  _ = ledger.merge(0, 2, 2)
  expect ledger.without_parted([1, 0, 3]) == [1, 3]
  _ = ledger.merge(0, 1, 3)
  expect ledger.without_parted([3, 0]) == [3, 0]
}

test "an undo takes back later reprints too, but not follow-ups or what has moved again" {
  var ledger = ledger_with_reprints()
  ledger.join_story(article_by("e"), 0, 0)
  _ = ledger.move([0, 2], 1)
  _ = ledger.add_reprint(article_by("f"), 2, 0)
  ledger.join_story(article_by("g"), 2, 1)
  _ = ledger.move([2], none)
  expect ledger.first_articles() == [5, 1, 2]

  expect ledger.undo(1) == Move { run: 4, from: 1, to: 0, kind: :undo }
  expect ledger.members() == [[0, 5, 6], [1, 7], [2, 3, 4]] and ledger.runs() == 5
  expect ledger.first_articles() == [0, 1, 2] and ledger.began_in(0) == 0
  expect bytes.try_decode<Ledger>(bytes.encode(ledger)) == ledger
}

test "an undo goes between the successors, and the one that gains begins as its first-filed" {
  var ledger = ledger_with_stories(4)
  ledger.join_story(article_by("b"), 0, 2)
  ledger.join_story(article_by("c"), 0, 1)
  _ = ledger.move([4], 3)
  _ = ledger.merge(1, 2, 2)
  _ = ledger.merge(0, 3, 3)
  _ = ledger.move([0], 1)
  expect ledger.first_articles()[..2] == [3, 1]

  expect ledger.undo(1) == Move { run: 5, from: 0, to: 1, kind: :undo }
  expect ledger.members() == [[3], [0, 1, 2, 4, 5], [], []]
  expect ledger.first_articles() == [3, 0, 2, 3]
}

test "a story that began as an article that goes back then begins as its first-filed" {
  var ledger = ledger_with_reprints()
  _ = ledger.move([2], none)
  ledger.join_story(article_by("e"), 2, 2)
  _ = ledger.undo(1)
  expect ledger.first_articles() == [0, 1, 5] and ledger.began_in(2) == 1
}

test "an undo lifts its own move's parting, and no other" {
  var ledger = ledger_with_parting()
  ledger.join_story(article_by("c"), 2, 1)
  _ = ledger.move([5], 2)
  (one, other) = each((1, 3), (3, 1))
  _ = ledger.undo(one)
  expect ledger.without_parted([1, 2]) == [1]
  _ = ledger.undo(other)
  expect ledger.without_parted([1, 2]) == [1, 2]
}

test "an undo changes nothing once the stories are one, or no article is left to go back" {
  var ledger = ledger_with_parting()
  match each(0..3) {
    0 => _ = ledger.merge(1, 2, 2)
    1 => _ = ledger.undo(1)
    else => _ = ledger.move([4], each(1, 3))
  }

  before = copy ledger
  expect ledger.undo(1) is none and ledger == before
}

test "an article that an undo takes back counts as moved by the move before, even an undone one" {
  var ledger = ledger_with_reprints()
  ledger.join_story(article_by("e"), 0, 0)
  _ = ledger.move([0, 2], 1)
  _ = ledger.move([2], none)
  if each(true, false) { _ = ledger.undo(1) }
  _ = ledger.undo(2)
  expect ledger.story_of(2) == 1
  _ = ledger.undo(1)
  expect ledger.members() == [[0, 2, 3, 4, 5], [1], []] and ledger.without_parted([0, 1]) == [0, 1]
}

test "only a move can be undone" {
  var ledger = ledger_with_parting()
  _ = ledger.undo(1)
  _ = ledger.merge(0, 3, 3)
  before = copy ledger
  expect ledger.undo(each(0, 2, 3)) fails :not_a_move
  expect ledger.undo(each(-1, 4)) fails :no_such_run
  expect ledger == before
}

test "an undo that empties a story merges the two, and the successor inherits its other partings" {
  var ledger = ledger_with_reprints()
  ledger.join_story(article_by("e"), 0, 0)
  _ = ledger.move([0, 2], none)
  _ = ledger.move([2], 1)
  expect ledger.undo(1) == Move { run: 3, from: 2, to: 0, kind: :undo }
  expect ledger.members() == [[0, 5], [1, 2, 3, 4], []] and ledger.first_articles() == [0, 1, 0]
  expect ledger.successor(2) == 0 and ledger.stories[2].merged_in == 3 and ledger.runs() == 4
  expect ledger.without_parted([0, 1]) == [0]
}

test "the older identifier stays, even if it's that of the story that an undo empties" {
  var ledger = ledger_with_stories(2)
  ledger.join_story(article_by("b"), 0, 1)
  _ = ledger.move([2], 0)
  _ = ledger.move([0], none)
  _ = ledger.undo(1)
  expect ledger.members() == [[1, 2], [], [0]] and ledger.first_articles() == [1, 1, 0]
  expect ledger.successor(1) == 0
  expect bytes.try_decode<Ledger>(bytes.encode(ledger)) == ledger
}

test "an undo is refused if it would unite two stories that another move has parted" {
  var ledger = ledger_with_reprints()
  ledger.join_story(article_by("e"), 0, 0)
  _ = ledger.move([0, 2], none)
  _ = ledger.move([2], 0)
  before = copy ledger
  expect ledger.undo(1) fails :unites_parted
  expect ledger == before
}
