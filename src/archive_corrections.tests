// Merges, then moves, then undos, and last a plain model of all three together.
import ./fixtures { now, numbered }

// S2 is a story of five articles, and S3 one of a single article, which has been merged into it.
fn small_story_merged() -> Archive {
  large = List.filled_by(5, at => article("a", 1 + at, "abcdef{at}"))
  var archive = filed([article("z", 0, "ABCDEFGH")] + large + [article("b", 6, "uvwxyz")])
  archive.merge(1, 2)
  archive
}

test "a merged story is still found through later merges, until a move or an undo" {
  var archive = small_story_merged()
  change = each("nothing", "merge", "batch", "move out", "move in", "undo")
  match change {
    "merge" => archive.merge(0, 1)
    "batch" => {
      both = List.filled_by(6, at => article("c", 7 + at, "abcdefABCDEFGH"))
      _ = archive.file(both, now)
      expect archive.ledger.successor(1) == 0
    }
    "move out" => archive.move([1], none)
    "move in" => {
      _ = archive.file([article("c", 7, "HGFEDCBA")], now)
      archive.move([7], 1)
    }
    "undo" => {
      archive.move([1], 0)
      archive.undo(2)
    }
    else => {}
  }

  expected: StoryNumber? = match change {
    "nothing" | "merge" | "batch" => archive.ledger.successor(2)
    else => none
  }

  expect archive.would_join(article("d", 20, "zyxwvuKLM")) == expected
}

test "a merged story needs three shared keywords of its own, and fades with its successor" {
  var archive = small_story_merged()
  expect archive.would_join(article("c", 7, "uvK")) is none

  // This is alike enough to join a running story, and not to bring one back.
  loose = "uvwKLMNOPQR"
  expect archive.would_join(article("c", 6 + 72, loose)) == 1
  expect archive.would_join(article("c", 6 + 73, loose)) is none
  _ = archive.file([article("a", 70, "fedcba")], now)
  expect archive.would_join(article("c", 6 + 73, loose)) == 1
}

// One of a few events, each with words of its own. Each bit of `words` stands for one of those.
type Subject = Int where 0 <= it <= 4
data News { subject: Subject, words: u8, hours_later: Delay }

fn News.sent_as(self, id: Int, hour: Int) -> Incoming {
  own = numbered("event{@subject}x", 2) + chosen(@words).map(word => "event{@subject}{word}")
  post(id, "outlet {id}", hour, ["id{id}"], own)
}

type Turn = report(News) | merge(one: u8, other: u8)
type Turns = List<Turn> where it.size <= 24

// Returns the story that the article would join, or none if it would be new.
fn Archive.would_join(self, incoming: Incoming) -> StoryNumber? {
  var tried = copy self
  _ = tried.file([incoming], now)
  story = tried.ledger.entries[@ledger.entries.size].filed_under
  if story < @ledger.stories.size { story } else { none }
}

// These texts are too short to be other news in the same form, so NOTES.md's rule 7 keeps none out.
test "an article that would have joined a story just before a merge isn't new just after it" (
  turns: Turns,
  words: u8,
  hours_later: Delay,
) {
  var archive = Archive.new(Letters.standard()), hour = -2000
  for id, turn in turns {
    stories = archive.ledger.stories.size
    match turn {
      :report(news) => {
        hour += news.hours_later
        _ = archive.file([news.sent_as(id, hour)], now)
      }
      :merge(one, other) => if stories > 0 {
        before = copy archive
        archive.merge(Int(one) % stories, Int(other) % stories)
        for subject in 0..=4 {
          next = News { subject, words, hours_later }.sent_as(id, hour + hours_later)
          expect before.would_join(next) is none or archive.would_join(next) is not none
        }
      }
    }
  }
}

test "after a move, follow-ups find the story that has their news" {
  var archive = filed([article("a", 0, "abcdefUVW"), article("b", 1, "abcdefXYZ")])
  archive.move([1], none)
  _ = archive.file([article("c", 2, "ZYX"), article("c", 3, "WVU")], now)
  expect archive.stories() == [0, 1, 1, 0]
}

test "a story fades by the articles that it has left" {
  var archive = filed([article("a", 0, "abcdefghi"), article("b", 70, "abcdefghiUVWXYZ")])
  is_moved = each(true, false)
  if is_moved { archive.move([1], none) }
  expect archive.topics[0].last_seen == article("a", if is_moved { 0 } else { 70 }, "x").published
}

test "no batch merges parted stories, even through a third, though an editor may" {
  var archive =
    filed([from_wire(0, 0, "123"), article("a", 1, "abcdefUV"), article("b", 2, "badcfeWX")])
  archive.move([2], none)

  // The wire's story comes to be like both, and is merged with the better match alone.
  (news, stories) = each(("fedcbaVU", [0, 0, 2, 0, 0]), ("fedcbaXW", [0, 1, 0, 0, 0]))
  _ = archive.file([from_wire(1, 3, "fedcba"), from_wire(2, 4, news)], now)
  expect archive.stories() == stories

  // It inherits that one's parting.
  _ = archive.file([article("c", 5, "abcdefUVWX"), from_wire(3, 6, "acebdf")], now)
  expect archive.stories()[..5] == stories

  archive.merge(1, 2)
  expect archive.stories().all(story => story == 0)
}

test "a repeat moves only if it's named, and later copies go where their text is" {
  var archive = filed([from_wire(0, 0, "01"), from_wire(1, 1, "23")])
  archive.move([0], none)
  expect archive.stories() == [1, 0]
  _ = archive.file([from_wire(2, 2, "23"), Incoming { ..from_wire(3, 3, "23"), outlet: "b" }], now)
  expect archive.stories() == [1, 0, 1, 1] and archive.reprints() == [none, none, none, 0]
}

test "a fuller copy takes what it told a story along with it" {
  var archive = filed([first_words(12), first_words(40, hour: 1), article("a", 2, "xyz")])
  known = archive.topics[0]
  archive.merge(0, 1)
  archive.move([0], none)
  expect archive.topics[2] == known and archive.topics[0].keywords.words.size == 3
}

test "after an undo, both stories are about what they were before the move" {
  var archive =
    filed([article("a", 0, "abcdefUVW"), article("b", 1, "abcdefXYZ"), article("c", 2, "klmno")])
  known = copy archive.topics
  to: StoryNumber? = each(1, none)
  archive.move([1], to)
  archive.undo(1)
  expect archive.topics[..2] == known and archive.topics[2..].all(topic => topic == Topic.empty())
  _ = archive.file([article("d", 3, "ZYX")], now)
  expect archive.stories() == [0, 0, 1, 0]
}

test "an undo takes back later reprints and repeats" {
  var archive = filed([from_wire(0, 0, "01"), article("a", 1, "uvwxyz")])
  archive.merge(0, 1)
  archive.move([0], none)
  _ = archive.file([from_wire(1, 2, "23"), Incoming { ..from_wire(2, 3, "45"), outlet: "b" }], now)
  expect archive.stories() == [2, 0, 2, 2]
  archive.undo(2)
  expect archive.stories() == [0, 0, 0, 0] and archive.ledger.successor(2) == 0
}

test "an undo leaves a repeat that was there before the move, or that has been moved away since" {
  var archive = filed([from_wire(0, 0, "01"), article("a", 1, "uvwxyz"), article("a", 2, "klmnop")])
  _ = archive.file([from_wire(1, 3, "23")], now)
  archive.move([3], 1)
  _ = archive.file([from_wire(2, 4, "45")], now)
  archive.move([0], 1)
  _ = archive.file([from_wire(3, 5, "67"), from_wire(4, 6, "89")], now)
  archive.move([6], 2)
  archive.merge(1, 2)
  expect archive.stories() == [1, 1, 1, 1, 0, 1, 1]
  archive.undo(4)
  expect archive.stories() == [0, 1, 1, 1, 0, 0, 1]
}

type Picks = List<u8> where 1 <= it.size <= 3
data Slip { articles: Picks, to: u8? }
type Slips = List<Slip> where it.size <= 8

// Three stories of two originals each. The first also has a reprint.
fn three_pairs() -> Archive {
  texts = ["abcdef", "badcfe", "klmnop", "lknmpo", "uvwxyz", "vuxwzy", "abcdef"]
  filed(List.filled_by(texts.size, at => article("outlet {at}", at, texts[at])))
}

// Moves those of the articles that are in the first one's story. Returns the run, if it was one.
fn Archive.slip(edit self, slip: Slip) -> Size? {
  (run, stories) = (@ledger.runs(), @stories())
  picked = slip.articles.map(pick => Size(Int(pick) % stories.size))
  named = picked.filter(article => stories[article] == stories[picked[0]])
  @move(named, slip.to.map(story => Int(story) % @ledger.stories.size)) catch :empties_story {}
  if @ledger.runs() > run { run } else { none }
}

test "undoing a row of moves, latest first, puts every article back" (slips: Slips) {
  var archive = three_pairs(), row = List<(Size, List<Size>)>()
  for slip in slips {
    before = archive.stories()
    if archive.slip(slip) is some(run) { row.push((run, before)) }
  }

  for (run, before) in reverse row {
    archive.undo(run)
    expect archive.stories() == before
  }

  expect archive.ledger.without_parted([0, 1, 2]) == [0, 1, 2]
}

type Happening = slip(Slip) | again(of: u8, is_own_outlet: Bool)
type Happenings = List<Happening> where it.size <= 12

// No word here is weighed, so articles are only put together as copies, or by an editor. A copy
// comes 50 hours after its text, so a repeat of a repeat is too late to repeat the first.
test "once a row of moves is undone, every copy that came meanwhile is home with its text" (
  happenings: Happenings,
) {
  var sent = List.filled_by(4, at => post(at, "outlet {at}", -1000, ["a"], List.filled(12, "{at}")))
  var archive = filed(sent), homes: List<Size> = [0, 1, 0, 1], row = List<Size>()
  archive.merge(0, 2)
  archive.merge(1, 3)
  for happening in happenings {
    match happening {
      :slip(slip) => if archive.slip(slip) is some(run) { row.push(run) }
      :again(of, is_own_outlet) => {
        (at, id) = (Int(of) % sent.size, "{sent.size}")
        var again = Incoming { ..sent[at], id, published: sent[at].published + 50h }
        if not is_own_outlet { again.outlet = "outlet {id}" }
        _ = archive.file([again], now)
        sent.push(again)
        homes.push(homes[at])
      }
    }
  }

  for run in reverse row { archive.undo(run) }
  expect archive.stories() == homes
}

// With so few words, stories are often alike enough to merge. A number picks among the articles,
// the identifiers or the moves so far.
type Edit =
  | write(words: u8)
  | reprint(of: u8)
  | repeat(of: u8)
  | move(one: u8, other: u8, to: u8?)
  | merge(one: u8, other: u8)
  | undo(move: u8)

type Edits = List<Edit> where it.size <= 24

// What a batch would make of a story that had only these articles.
fn Archive.topic_after_joining(self, articles: [ArticleNumber]) -> Topic {
  var matcher = topics.Matcher.new([], [])
  for at, number in articles {
    (entry, keywords) = (@ledger.entries[number], @weights[number])
    if at == 0 {
      matcher.start(keywords, entry.article.seen)
    } else if entry.reprint_of is not none and keywords.words.is_empty() {
      matcher.touch(0, entry.article.seen)
    } else {
      matcher.grow(0, keywords, entry.article.seen)
    }
  }

  matcher.topics[0]
}

// Tries the move, and compares it with a plain model. Returns the stories that it parted.
fn Archive.checked_move(edit self, named: [ArticleNumber], to: StoryNumber?) -> (Size, Size)? {
  (before, stories, originals) = (copy self, @stories(), @ledger.originals())
  from = stories[named[0]]
  target = to.map(story => @ledger.successor(story)) else @ledger.stories.size
  expected = List.filled_by(stories.size, at => {
    if named.any(article => originals[article] == originals[at]) { target } else { stories[at] }
  })

  is_refused = named.any(article => stories[article] != from) or not expected.has(from)
  @move(named, to) catch _ {
    expect is_refused and self == before
    return none
  }

  expect not is_refused and @stories() == expected
  if from == target {
    expect self == before
    return none
  }

  expect @ledger.runs() == before.ledger.runs() + 1 and @vocabulary == before.vocabulary
  for story, members in @ledger.members() {
    first = before.ledger.stories.get(story)?.first_article
    if story == from or story == target {
      expect @topics[story] == @topic_after_joining(members)
      expect @ledger.stories[story].first_article
        == if first is some(article) and members.has(article) { article } else { members[0] }
    } else {
      expect @topics[story] == before.topics[story]
      expect @ledger.stories[story] == before.ledger.stories[story]
    }
  }

  (from, target)
}

// What the model remembers of a move. `articles` has those that no undo of it has taken back.
data Made { run: Size, from: Size, to: Size, articles: List<Size>, parts: Bool = true }

fn Archive.are_one(self, move: Made) -> Bool {
  @ledger.successor(move.from) == @ledger.successor(move.to)
}

// Tries to undo one of the moves, and compares that with a plain model.
fn Archive.checked_undo(edit self, edit made: List<Made>, which: Size) {
  (before, stories, move) = (copy self, @stories(), copy made[which])
  (home, away) = (@ledger.successor(move.from), @ledger.successor(move.to))
  due = move.articles.filter(at => made[which + 1..].all(later => not later.articles.has(at)))
  if home == away or due.is_empty() {
    @undo(move.run)
    expect self == before
    return
  }

  var goes_back = List<Bool>()
  for at, entry in @ledger.entries {
    text = @ledger.entries[..at].find_where(earlier => {
      earlier.article.source == entry.article.source
        and earlier.article.digest == entry.article.digest
    })

    is_unmoved = made.all(other => not other.articles.has(at))
    goes_back.push(match (entry.reprint_of, text) {
      (some(original), _) => goes_back[original]
      (none, some(repeated)) if is_unmoved => entry.run > move.run and goes_back[repeated]
      else => due.has(at)
    })
  }

  returned = List.filled_by(stories.size, at => if goes_back[at] { home } else { stories[at] })
  is_emptied = not returned.has(away)
  is_refused = is_emptied and made.any(other => {
    pair = [@ledger.successor(other.from), @ledger.successor(other.to)]
    other.run != move.run and other.parts and pair.has(home) and pair.has(away)
  })

  @undo(move.run) catch _ {
    expect is_refused and self == before
    return
  }

  gainer = if is_emptied { min(home, away) } else { home }
  expect not is_refused
    and @stories() == returned.map(story => if story == home { gainer } else { story })
  expect @ledger.runs() == before.ledger.runs() + 1 and @vocabulary == before.vocabulary
  for story, members in @ledger.members() {
    was = before.ledger.stories[story]
    is_united = is_emptied and (was.leads_to == home or was.leads_to == away)
    expect @ledger.successor(story) == if is_united { gainer } else { was.leads_to }
    is_kept = members.is_empty() or (story != gainer and members.has(was.first_article))
    expect @ledger.stories[story].first_article
      == if is_kept { was.first_article } else { members[0] }
    if story != home and story != away {
      expect @topics[story] == before.topics[story]
    } else if not members.is_empty() {
      expect @topics[story] == @topic_after_joining(members)
    }
  }

  made[which] = Made { ..move, articles: move.articles.filter(at => not due.has(at)), parts: false }
}

test "whatever editors correct, moves and undos are exact, and just standing moves part stories" (
  edits: Edits,
) {
  var sent: List<Incoming> = [
    article("a", 0, "abcdef"),
    article("b", 1, "badcfe"),
    article("c", 2, "fedcba"),
  ]
  var archive = filed(sent), made = List<Made>()
  for hour, step in edits {
    (articles, stories) = (archive.ledger.entries.size, archive.ledger.stories.size)
    match step {
      :write(bits) => sent.push(
        post(hour, "outlet {hour}", 9 * hour, ["id{hour}"], chosen(bits) + lettered("abc"))
      )
      :reprint(of) => sent.push(Incoming { ..sent[Int(of) % sent.size], outlet: "outlet {hour}" })
      :repeat(of) => sent.push(Incoming { ..sent[Int(of) % sent.size], id: "again {hour}" })
      :move(one, other, to) => {
        named: List<Size> = [
          Int(one) % articles,
          Int(if other < 200 { one } else { other }) % articles,
        ]
        (run, before) = (archive.ledger.runs(), archive.stories())
        if archive.checked_move(named, to.map(story => Int(story) % stories))
            is some((from, target)) {
          moved = List
            .filled_by(articles, at => Size(at))
            .filter(at => archive.ledger.story_of(at) != before[at])
          made.push(Made { run, from, to: target, articles: moved })
        }
      }
      :merge(one, other) => {
        archive.merge(Int(one) % stories, Int(other) % stories)
        for edit move in made { move.parts = move.parts and not archive.are_one(move) }
      }
      :undo(move) => if not made.is_empty() {
        archive.checked_undo(edit made, Int(move) % made.size)
      }
    }

    _ = archive.file(sent, now)
    expect made.all(move => not (move.parts and archive.are_one(move)))

    // A batch would pass over a move's two stories just if a standing move has parted them.
    pairs = made.map(move => Set.of([
      archive.ledger.successor(move.from),
      archive.ledger.successor(move.to),
    ]))
    standing = List.filled_by(made.size, at => at).filter(at => made[at].parts).map(at => pairs[at])
    expect pairs.all(
      pair => (archive.ledger.without_parted(pair.keys()).size < pair.size) == standing.has(pair)
    )
  }

  expect bytes.try_decode<Archive>(bytes.encode(archive)) == archive
}
