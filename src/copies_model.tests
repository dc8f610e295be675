// Files generated news that's written to a formula, and judges the outcome by a plain model of the
// rules for copies. The model compares every pair of texts, and uses no hash, sample or index.
import ./archive { Archive }
import ./batch { Incoming }
import ./fixtures { Outlet, now, numbered }
import ./letters { Letters }

type Event = iran | japan | chile
type Details = Int where 0 <= it <= 16
type Credit = Int where 0 <= it <= 6

table Date     | after: Duration {
  start        | 0s
  soon         | 1h
  at_the_limit | 72h
  just_past    | 72h + 1s
  next_week    | 145h
  summer       | 4000h
  summer_too   | 4001h
  winter       | 8000h
}

// Even the longest has few enough phrases that nothing is estimated.
table Length | words: Int {
  usual      | 42
  long       | 120
  paragraph  | 24
  flash      | 17
  shortest   | 12
  too_short  | 11
}

// The start of a form, whose first `details` words are about the event, after the outlet's credit.
data Notice {
  outlet: Outlet,
  date: Date,
  event: Event,
  details: Details,
  length: Length,
  credit: Credit,
}

fn Notice.words(self) -> List<Text> {
  numbered(@outlet.name, @credit) + List.filled_by(@length.words, at => {
    if at < @details { "{@event.name}{at}" } else { "form{at}" }
  })
}

// What the model sees of an article.
data Sent { outlet: Outlet, date: Date, headline: Text, words: List<Text> }

fn Notice.sent(self) -> Sent {
  Sent { outlet: @outlet, date: @date, headline: @event.name, words: @words() }
}

fn Sent.with_id(self, id: Int) -> Incoming {
  Incoming {
    id: "{id}",
    outlet: @outlet.name,
    published: now - 9000h + @date.after,
    headline: @headline,
    body: @words.join(" "),
  }
}

fn phrases_in(words: [Text]) -> Set<Text> {
  Set.of(List.filled_by(words.size - 2, at => words[at..at + 3].join(" ")))
}

fn Sent.phrases(self) -> Set<Text> {
  in_body = phrases_in(@words)
  if in_body.size < 20 { phrases_in([@headline] + @words) } else { in_body }
}

fn shares(one: Sent, other: Sent, parts: Int, of: Int) -> Bool {
  (mine, theirs) = (one.phrases(), other.phrases())
  (shorter, longer) = (min(mine.size, theirs.size), max(mine.size, theirs.size))
  if shorter < 20 { return mine == theirs }
  longer <= 3 * shorter and of * mine.intersection(theirs).size >= parts * shorter
}

fn opens(part: [Text], whole: [Text]) -> Bool {
  for skipped in 0..=5 {
    rest = part[skipped..]
    for start in 0..=5 {
      if rest.size >= 12 and whole[start..].first_items(rest.size) == rest { return true }
    }
  }

  false
}

fn are_far_apart(one: Sent, other: Sent) -> Bool {
  one.date.after - other.date.after > 72h or other.date.after - one.date.after > 72h
}

fn is_cut_off(one: Sent, other: Sent) -> Bool {
  one.words.size < 60 and other.words.size > one.words.size + 10
}

fn copies(one: Sent, other: Sent) -> Bool {
  if are_far_apart(one, other) {
    return shares(one, other, 9, 10) and not is_cut_off(one, other) and not is_cut_off(other, one)
  }

  shares(one, other, 2, 3) or opens(one.words, other.words) or opens(other.words, one.words)
}

fn shares_a_quarter(one: Sent, other: Sent) -> Bool {
  (mine, theirs) = (one.phrases(), other.phrases())
  4 * mine.intersection(theirs).size >= min(mine.size, theirs.size)
}

// `originals` has that of each article so far.
fn full_texts(text: Int, filed: [Sent], originals: [Size]) -> List<Sent> {
  var weighed: List<Sent> = [filed[originals[text]]]
  for at, original in originals {
    if original == originals[text] and weighed.all(other => is_over_twice(filed[at], other)) {
      weighed.push(filed[at])
    }
  }

  weighed.filter(other => is_over_twice(other, filed[text]))
}

fn is_over_twice(one: Sent, other: Sent) -> Bool { one.words.size > 2 * other.words.size }

// Returns the original of each article, which is the article itself unless it's a reprint.
fn originals_of(filed: [Sent]) -> List<Size> {
  var originals = List<Size>()
  for at, article in filed {
    copied = List.filled_by(at, earlier => earlier).find_where(earlier => {
      (text, original) = (filed[earlier], filed[originals[earlier]])
      full = full_texts(earlier, filed, originals)
      text.outlet != article.outlet
        and copies(article, text)
        and (copies(article, original) or shares_a_quarter(article, original))
        and (full.is_empty()
          or not is_over_twice(article, text)
          or full.any(other => copies(article, other)))
    })

    originals.push(copied.map(first => originals[first]) else at)
  }

  originals
}

fn is_other_news(one: Sent, other: Sent) -> Bool {
  are_far_apart(one, other) and shares(one, other, 2, 3) and not copies(one, other)
}

type Batch = List<Notice> where it.size <= 5
type Batches = List<Batch> where it.size <= 4

fn check_reprints(batches: [List<Sent>]) {
  var archive = Archive.new(Letters.standard()), sent = List<Sent>()
  for batch in batches {
    _ = archive.file(List.filled_by(batch.size, at => batch[at].with_id(sent.size + at)), now)
    sent.extend(batch)
  }

  entries = archive.ledger.entries
  filed = entries.map(entry => sent[entry.article.id.to_int() else panic("ids are numbers")])
  for at, original in originals_of(filed) {
    expect entries[at].reprint_of == if original == at { none } else { original }
  }
}

test "an article is a reprint just when the rules say so, and of the first that it copies" (
  batches: Batches,
) {
  check_reprints(batches.map(batch => batch.map(notice => notice.sent())))
}

type History = List<Notice> where it.size <= 12

test "other news in an old article's form never brings its faded story back" (notices: History) {
  history = notices.map(notice => notice.sent())
  originals = originals_of(history)
  var archive = Archive.new(Letters.standard())
  for at, notice in history {
    before = archive.ledger.members()
    _ = archive.file([notice.with_id(at)], now)
    if originals[at] != at { continue }

    for story, members in before {
      has_faded = members.all(member => notice.date.after - history[member].date.after > 72h)
      if has_faded and members.any(member => is_other_news(notice, history[member])) {
        expect archive.ledger.members()[story] == members
      }
    }
  }
}

type OpeningWords = Int where 12 <= it <= 400
type FurtherWords = Int where 0 <= it <= 3000
type Skipped = Int where 0 <= it <= 5
type Minutes = Int where -72 * 60 <= it <= 72 * 60
type Arrival = together | dispatch_first | opening_first

fn text_from(outlet: Str, published: Moment, words: [Text]) -> Incoming {
  Incoming { id: "1", outlet, published, headline: outlet, body: words.join(" ") }
}

test "the opening of another outlet's copy adds no source, however long either is" (
  kept: OpeningWords,
  further: FurtherWords,
  dateline: Skipped,
  credit: Skipped,
  apart: Minutes,
  arrival: Arrival,
) {
  sent = now - 9000h
  dispatch = text_from("wire", sent, numbered("date", dateline) + numbered("word", kept + further))
  opening =
    text_from("feed", sent + 1m * apart, numbered("credit", credit) + numbered("word", kept))
  batches: List<List<Incoming>> = match arrival {
    :together => [[dispatch, opening]]
    :dispatch_first => [[dispatch], [opening]]
    :opening_first => [[opening], [dispatch]]
  }

  var archive = Archive.new(Letters.standard())
  for batch in batches { _ = archive.file(batch, now) }
  expect archive.ledger.sources().map(sources => sources.size) == [1]
}

// The start of an event's dispatch, under one of a few headlines. Neither has a word that's
// weighed, but for a `telling` headline, so a repeat is never kept in its story by luck.
data Wire {
  outlet: Outlet,
  date: Date,
  event: Event,
  body: BodyLength,
  credit: Credit,
  headline: Heading,
}

type Heading = plain | longer | telling | first_word | very_long

table BodyLength | words: Int {
  flash          | 12
  dispatch       | 60
  too_short      | 11
  empty          | 0
  one_word       | 1
  line           | 17
}

// A word of one letter says nothing about a topic.
fn idle(first: Int, count: Int) -> List<Text> {
  List.filled_by(count, at => "{Char.of(u32(0x4e00 + first + at)) else panic("it's a letter")}")
}

fn Wire.headline_words(self) -> List<Text> {
  match @headline {
    :plain => idle(900, 2)
    :longer => idle(900, 3)
    :telling => numbered("news", 5)
    :first_word => idle(900, 2) + idle(100 * Int(@event), 1)
    :very_long => idle(900, 30)
  }
}

fn Wire.body_words(self) -> List<Text> {
  if @body == :empty { return [] }
  idle(800, @credit) + idle(100 * Int(@event), @body.words)
}

fn repeats(one: Wire, other: Wire) -> Bool {
  if one.outlet != other.outlet { return false }
  if one.date.after - other.date.after > 72h or other.date.after - one.date.after > 72h {
    return false
  }

  (mine, theirs) = (one.body_words(), other.body_words())
  if mine.size < 12 and theirs.size < 12 {
    return one.headline_words() + mine == other.headline_words() + theirs
  }

  mine.size >= 12 and theirs.size >= 12 and (opens(mine, theirs) or opens(theirs, mine))
}

type Wires = List<Wire> where it.size <= 6
type WireBatches = List<Wires> where it.size <= 4

test "an outlet's repeat is in the story of the first text that it repeats" (batches: WireBatches) {
  var archive = Archive.new(Letters.standard()), sent = List<Wire>()
  for batch in batches {
    articles = List.filled_by(batch.size, at => Incoming {
      id: "{sent.size + at}",
      outlet: batch[at].outlet.name,
      published: now - 9000h + batch[at].date.after,
      headline: batch[at].headline_words().join(" "),
      body: batch[at].body_words().join(" "),
    })

    _ = archive.file(articles, now)
    sent.extend(batch)
  }

  ledger = archive.ledger
  filed = ledger.entries.map(entry => {
    sent[entry.article.id.to_int() else panic("ids are numbers")]
  })

  for at, wire in filed {
    if ledger.entries[at].reprint_of is not none { continue }
    if filed[..at].find_where(earlier => repeats(wire, earlier)) is some(first) {
      expect ledger.story_of(at) == ledger.story_of(first)
    } else if wire.headline != :telling {
      // Nothing else is taken for a repeat, however many phrases it shares.
      expect ledger.stories[ledger.entries[at].filed_under].first_article == at
    }
  }
}

// Passages have no word in common.
table Passage | words: Int {
  title       | 13
  lead        | 24
  metro       | 26
  fire        | 40
  essay       | 300
}

type Passages = List<Passage> where 1 <= it.size <= 3

// A text that's pasted together, such as a roundup, one of its pieces or a teaser.
data Paste { outlet: Outlet, date: Date, passages: Passages }

fn Paste.sent(self) -> Sent {
  words = @passages.flat_map(passage => numbered(passage.name, passage.words))
  Sent { outlet: @outlet, date: @date, headline: @outlet.name, words }
}

type Pastes = List<Paste> where it.size <= 10

test "a reprint has text in common with its own original" (pastes: Pastes) {
  var archive = Archive.new(Letters.standard())
  for at, paste in pastes {
    _ = archive.file([paste.sent().with_id(at)], now)
    original = archive.ledger.entries[at].reprint_of else continue
    expect paste.passages.any(passage => pastes[original].passages.has(passage))
  }
}

// Without the essay, nothing is estimated.
type ShortPaste = Paste where not it.passages.has(:essay)
type ShortPastes = List<ShortPaste> where it.size <= 5
type PasteBatches = List<ShortPastes> where it.size <= 4

test "a pasted text is also a reprint just when the rules say so" (batches: PasteBatches) {
  check_reprints(batches.map(batch => batch.map(paste => paste.sent())))
}

// The paper begins the dispatch at its 101st word, after some words of its own.
test "a reprint's opening needs a quarter of its phrases in the original, however long that is" {
  (length, own) = (each(400, 5000), each(31, 32))
  dispatch = numbered("word", length)
  edited = numbered("own", own) + dispatch[100..]
  var archive = Archive.new(Letters.standard())
  _ = archive.file(
    [
      text_from("wire", now - 3h, dispatch),
      text_from("paper", now - 2h, edited),
      text_from("feed", now - 1h, edited[..44]),
    ],
    now,
  )
  expect archive.ledger.originals() == [0, 0, if own == 31 { 0 } else { 2 }]
}

type StockWords = Int where 12 <= it <= 60
type MoreWords = Int where 0 <= it <= 300
type Teaser { left_out: u8, is_early: Bool }
type Teasers = List<Teaser> where it.size <= 3

// Both articles are under half stock words. The second may be from the first one's outlet. Each
// teaser has at least half of those words, since one that's over twice another may be its full
// text.
test "teasers of one article never make a reprint of another that opens with the same stock words" (
  stock_words: StockWords,
  teasers: Teasers,
  more: (MoreWords, MoreWords),
  outlet: Outlet,
  is_one_batch: Bool,
) {
  stock = numbered("stock", stock_words)
  whole = stock + numbered("hospital", stock_words + 1 + more.0)
  other = stock + numbered("camels", stock_words + 1 + more.1)
  var posts: List<Incoming> = [
    text_from("one", now - 5h, whole),
    text_from("weekly", now - 2h, whole),
  ]
  for at, teaser in teasers {
    published = now - if teaser.is_early { 6h } else { 4h }
    kept = max(stock_words - Int(teaser.left_out) % (stock_words / 2 + 1), 12)
    posts.push(text_from("feed {at}", published, stock[..kept]))
  }

  posts.push(Incoming { ..text_from(outlet.name, now - 3h, other), id: "other" })
  posts.sort_by(incoming => incoming.published)
  var archive = Archive.new(Letters.standard())
  for batch in posts.chunks(if is_one_batch { posts.size } else { 1 }) {
    _ = archive.file(batch, now)
  }

  // All the rest are one text, with one source.
  for at, entry in archive.ledger.entries {
    expect entry.reprint_of == if at == 0 or entry.article.id == "other" { none } else { 0 }
  }
}

type FormWords = Int where 24 <= it <= 59

// The news is over ten words and at most a third of each notice. The teaser is long enough to be
// compared with them by its phrases.
test "a new event's teaser and notice are one new story, wherever in the form the teaser is cut" (
  form_words: FormWords,
  more_news: u8,
  left_out: u8,
  teaser_date: Minutes,
  outlet: Outlet,
) {
  form = numbered("form", form_words)
  news_words = 11 + Int(more_news) % (form_words / 2 - 11)
  shortest = max(22, form_words / 2 + 2)
  kept = form_words - Int(left_out) % (form_words - shortest + 1)
  today = now - 100h
  var archive = Archive.new(Letters.standard())
  _ = archive.file([text_from("one", now - 9000h, form + numbered("iran", news_words))], now)
  notice = Incoming {
    ..text_from(outlet.name, today, form + numbered("japan", news_words)),
    id: "2",
  }

  _ = archive.file([notice, text_from("feed", today + 1m * teaser_date, form[..kept])], now)
  expect archive.ledger.members() == [[0], [1, 2]]
}
