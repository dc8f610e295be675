// Files generated news that's written to a formula, and judges the outcome by a plain model of the
// rules for copies. The model compares every pair of texts, and uses no hash, sample or index.
import ./archive { Archive }
import ./batch { Incoming }
import ./letters { Letters }

const now = Moment.from_seconds(1_800_000_000)

type Outlet = one | two | three
type Event = iran | japan | chile
type Details = Int where 0 <= it <= 16

table Date     | after: Duration {
  start        | 0s
  soon         | 1h
  at_the_limit | 72h
  just_past    | 72h + 1s
  next_week    | 145h
  summer       | 4000h
  summer_too   | 4001h
  winter       | 8000h
}

// A form of 42 words, whose first `details` words are about the event.
data Notice { outlet: Outlet, date: Date, event: Event, details: Details }

fn Notice.words(self) -> List<Text> {
  List.filled_by(42, at => if at < @details { "{@event.name}{at}" } else { "form{at}" })
}

fn Notice.sent_as(self, id: Int) -> Incoming {
  Incoming {
    id: "{id}",
    outlet: @outlet.name,
    published: now - 9000h + @date.after,
    headline: @event.name,
    body: @words().join(" "),
  }
}

fn Notice.phrases(self) -> Set<Text> {
  words = @words()
  Set.of(List.filled_by(words.size - 2, at => words[at..at + 3].join(" ")))
}

fn shares(one: Notice, other: Notice, parts: Int, of: Int) -> Bool {
  (mine, theirs) = (one.phrases(), other.phrases())
  of * mine.intersection(theirs).size >= parts * min(mine.size, theirs.size)
}

fn are_far_apart(one: Notice, other: Notice) -> Bool {
  one.date.after - other.date.after > 72h or other.date.after - one.date.after > 72h
}

fn is_reprint(one: Notice, other: Notice) -> Bool {
  one.outlet != other.outlet
    and if are_far_apart(one, other) { shares(one, other, 9, 10) } else { shares(one, other, 2, 3) }
}

fn is_other_news(one: Notice, other: Notice) -> Bool {
  are_far_apart(one, other) and shares(one, other, 2, 3) and not shares(one, other, 9, 10)
}

type Batch = List<Notice> where it.size <= 5
type Batches = List<Batch> where it.size <= 4

test "an article is a reprint just when the rules say so, and of the first that it copies" (
  batches: Batches,
) {
  var archive = Archive.new(Letters.standard()), sent = List<Notice>()
  for batch in batches {
    _ = archive.file(List.filled_by(batch.size, at => batch[at].sent_as(sent.size + at)), now)
    sent.extend(batch)
  }

  entries = archive.ledger.entries
  filed = entries.map(entry => sent[entry.article.id.to_int() else panic("ids are numbers")])
  for at, notice in filed {
    copied = filed[..at].find_where(earlier => is_reprint(notice, earlier))
    expect entries[at].reprint_of == copied.map(first => entries[first].reprint_of else first)
  }
}

type History = List<Notice> where it.size <= 12

test "other news in an old article's form never brings its faded story back" (history: History) {
  var archive = Archive.new(Letters.standard())
  for at, notice in history {
    before = archive.ledger.members()
    _ = archive.file([notice.sent_as(at)], now)
    if history[..at].any(earlier => is_reprint(notice, earlier)) { continue }

    for story, members in before {
      has_faded = members.all(member => notice.date.after - history[member].date.after > 72h)
      if has_faded and members.any(member => is_other_news(notice, history[member])) {
        expect archive.ledger.members()[story] == members
      }
    }
  }
}
