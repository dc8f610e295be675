// Files generated news that's written to a formula, and judges the outcome by a plain model of the
// rules for copies. The model compares every pair of texts, and uses no hash, sample or index.
import ./archive { Archive }
import ./batch { Incoming }
import ./letters { Letters }

const now = Moment.from_seconds(1_800_000_000)

type Outlet = one | two | three
type Event = iran | japan | chile
type Details = Int where 0 <= it <= 16
type Credit = Int where 0 <= it <= 6

table Date     | after: Duration {
  start        | 0s
  soon         | 1h
  at_the_limit | 72h
  just_past    | 72h + 1s
  next_week    | 145h
  summer       | 4000h
  summer_too   | 4001h
  winter       | 8000h
}

// Even the longest has few enough phrases that nothing is estimated.
table Length | words: Int {
  usual      | 42
  long       | 120
  paragraph  | 24
  flash      | 17
  shortest   | 12
  too_short  | 11
}

// The start of a form, whose first `details` words are about the event, after the outlet's credit.
data Notice {
  outlet: Outlet,
  date: Date,
  event: Event,
  details: Details,
  length: Length,
  credit: Credit,
}

fn Notice.words(self) -> List<Text> {
  numbered(@outlet.name, @credit) + List.filled_by(@length.words, at => {
    if at < @details { "{@event.name}{at}" } else { "form{at}" }
  })
}

fn numbered(word: Str, count: Int) -> List<Text> { List.filled_by(count, at => "{word}{at}") }

fn Notice.sent_as(self, id: Int) -> Incoming {
  Incoming {
    id: "{id}",
    outlet: @outlet.name,
    published: now - 9000h + @date.after,
    headline: @event.name,
    body: @words().join(" "),
  }
}

fn Notice.phrases(self) -> Set<Text> {
  var words = @words()
  if words.size < 22 { words.insert(0, @event.name) }
  Set.of(List.filled_by(words.size - 2, at => words[at..at + 3].join(" ")))
}

fn shares(one: Notice, other: Notice, parts: Int, of: Int) -> Bool {
  (mine, theirs) = (one.phrases(), other.phrases())
  (shorter, longer) = (min(mine.size, theirs.size), max(mine.size, theirs.size))
  if shorter < 20 { return mine == theirs }
  longer <= 3 * shorter and of * mine.intersection(theirs).size >= parts * shorter
}

fn opens(part: [Text], whole: [Text]) -> Bool {
  for skipped in 0..=5 {
    rest = part[skipped..]
    for start in 0..=5 {
      if rest.size >= 12 and whole[start..].first_items(rest.size) == rest { return true }
    }
  }

  false
}

fn are_far_apart(one: Notice, other: Notice) -> Bool {
  one.date.after - other.date.after > 72h or other.date.after - one.date.after > 72h
}

fn is_reprint(one: Notice, other: Notice) -> Bool {
  if one.outlet == other.outlet { return false }
  if are_far_apart(one, other) { return shares(one, other, 9, 10) }
  shares(one, other, 2, 3) or opens(one.words(), other.words()) or opens(other.words(), one.words())
}

fn is_other_news(one: Notice, other: Notice) -> Bool {
  are_far_apart(one, other) and shares(one, other, 2, 3) and not shares(one, other, 9, 10)
}

type Batch = List<Notice> where it.size <= 5
type Batches = List<Batch> where it.size <= 4

test "an article is a reprint just when the rules say so, and of the first that it copies" (
  batches: Batches,
) {
  var archive = Archive.new(Letters.standard()), sent = List<Notice>()
  for batch in batches {
    _ = archive.file(List.filled_by(batch.size, at => batch[at].sent_as(sent.size + at)), now)
    sent.extend(batch)
  }

  entries = archive.ledger.entries
  filed = entries.map(entry => sent[entry.article.id.to_int() else panic("ids are numbers")])
  for at, notice in filed {
    copied = filed[..at].find_where(earlier => is_reprint(notice, earlier))
    expect entries[at].reprint_of == copied.map(first => entries[first].reprint_of else first)
  }
}

type History = List<Notice> where it.size <= 12

test "other news in an old article's form never brings its faded story back" (history: History) {
  var archive = Archive.new(Letters.standard())
  for at, notice in history {
    before = archive.ledger.members()
    _ = archive.file([notice.sent_as(at)], now)
    if history[..at].any(earlier => is_reprint(notice, earlier)) { continue }

    for story, members in before {
      has_faded = members.all(member => notice.date.after - history[member].date.after > 72h)
      if has_faded and members.any(member => is_other_news(notice, history[member])) {
        expect archive.ledger.members()[story] == members
      }
    }
  }
}

type OpeningWords = Int where 12 <= it <= 400
type FurtherWords = Int where 0 <= it <= 3000
type Skipped = Int where 0 <= it <= 5
type Minutes = Int where -72 * 60 <= it <= 72 * 60
type Arrival = together | dispatch_first | opening_first

fn post(outlet: Str, published: Moment, words: [Text]) -> Incoming {
  Incoming { id: "1", outlet, published, headline: outlet, body: words.join(" ") }
}

test "the opening of another outlet's copy adds no source, however long either is" (
  kept: OpeningWords,
  further: FurtherWords,
  dateline: Skipped,
  credit: Skipped,
  apart: Minutes,
  arrival: Arrival,
) {
  sent = now - 9000h
  dispatch = post("wire", sent, numbered("date", dateline) + numbered("word", kept + further))
  opening = post("feed", sent + 1m * apart, numbered("credit", credit) + numbered("word", kept))
  batches: List<List<Incoming>> = match arrival {
    :together => [[dispatch, opening]]
    :dispatch_first => [[dispatch], [opening]]
    :opening_first => [[opening], [dispatch]]
  }

  var archive = Archive.new(Letters.standard())
  for batch in batches { _ = archive.file(batch, now) }
  expect archive.ledger.sources().map(sources => sources.size) == [1]
}

// The start of an event's dispatch, under one of a few headlines. Neither has a word that's
// weighed, but for a `telling` headline, so a repeat is never kept in its story by luck.
data Wire {
  outlet: Outlet,
  date: Date,
  event: Event,
  body: BodyLength,
  credit: Credit,
  headline: Heading,
}

type Heading = plain | longer | telling | first_word | very_long

table BodyLength | words: Int {
  flash          | 12
  dispatch       | 60
  too_short      | 11
  empty          | 0
  one_word       | 1
  line           | 17
}

// A word of one letter says nothing about a topic.
fn idle(first: Int, count: Int) -> List<Text> {
  List.filled_by(count, at => "{Char.of(u32(0x4e00 + first + at)) else panic("it's a letter")}")
}

fn Wire.headline_words(self) -> List<Text> {
  match @headline {
    :plain => idle(900, 2)
    :longer => idle(900, 3)
    :telling => numbered("news", 5)
    :first_word => idle(900, 2) + idle(100 * Int(@event), 1)
    :very_long => idle(900, 30)
  }
}

fn Wire.body_words(self) -> List<Text> {
  if @body == :empty { return [] }
  idle(800, @credit) + idle(100 * Int(@event), @body.words)
}

fn repeats(one: Wire, other: Wire) -> Bool {
  if one.outlet != other.outlet { return false }
  if one.date.after - other.date.after > 72h or other.date.after - one.date.after > 72h {
    return false
  }

  (mine, theirs) = (one.body_words(), other.body_words())
  if mine.size < 12 and theirs.size < 12 {
    return one.headline_words() + mine == other.headline_words() + theirs
  }

  mine.size >= 12 and theirs.size >= 12 and (opens(mine, theirs) or opens(theirs, mine))
}

type Wires = List<Wire> where it.size <= 6
type WireBatches = List<Wires> where it.size <= 4

test "an outlet's repeat is in the story of the first text that it repeats" (batches: WireBatches) {
  var archive = Archive.new(Letters.standard()), sent = List<Wire>()
  for batch in batches {
    articles = List.filled_by(batch.size, at => Incoming {
      id: "{sent.size + at}",
      outlet: batch[at].outlet.name,
      published: now - 9000h + batch[at].date.after,
      headline: batch[at].headline_words().join(" "),
      body: batch[at].body_words().join(" "),
    })

    _ = archive.file(articles, now)
    sent.extend(batch)
  }

  ledger = archive.ledger
  filed = ledger.entries.map(entry => {
    sent[entry.article.id.to_int() else panic("ids are numbers")]
  })

  for at, wire in filed {
    if ledger.entries[at].reprint_of is not none { continue }
    if filed[..at].find_where(earlier => repeats(wire, earlier)) is some(first) {
      expect ledger.story_of(at) == ledger.story_of(first)
    } else if wire.headline != :telling {
      // Nothing else is taken for a repeat, however many phrases it shares.
      expect ledger.stories[ledger.entries[at].filed_under].first_article == at
    }
  }
}

// Passages have no word in common.
table Passage | words: Int {
  title       | 13
  lead        | 24
  metro       | 26
  fire        | 40
  essay       | 300
}

type Passages = List<Passage> where 1 <= it.size <= 3

// A text that's pasted together, such as a roundup, one of its pieces or a teaser.
data Paste { outlet: Outlet, date: Date, passages: Passages }

fn Paste.words(self) -> List<Text> {
  @passages.flat_map(passage => numbered(passage.name, passage.words))
}

type Pastes = List<Paste> where it.size <= 10

test "a reprint has text in common with its own original" (pastes: Pastes) {
  var archive = Archive.new(Letters.standard())
  for at, paste in pastes {
    incoming = post(paste.outlet.name, now - 9000h + paste.date.after, paste.words())
    _ = archive.file([Incoming { ..incoming, id: "{at}" }], now)
    original = archive.ledger.entries[at].reprint_of else continue
    expect paste.passages.any(passage => pastes[original].passages.has(passage))
  }
}
