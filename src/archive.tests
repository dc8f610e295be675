// The helpers that the tests of the archive's parts share, and then how articles form stories.
import ./fixtures { Outlet, now, numbered }

type Delay = Int where 0 <= it <= 80  // in hours

// Each letter of `text` stands for a word.
fn lettered(text: Str) -> List<Text> { text.char_list().map(c => "x{Int(c)}") }

fn chosen(bits: u8) -> List<Text> {
  [0, 1, 2, 3, 4, 5, 6, 7].filter(bit => (bits >> bit) & 1 == 1).map(bit => "word{bit}")
}

// A text in a form of 26 words. With six words of `news`, two of them share four fifths.
fn notice(news: Str) -> Text { "{news}abcdefghijklmnopqrstuvwxyz" }

// The article is published `hour` hours into the month.
fn article(outlet: Str, hour: Int, text: Str) -> Incoming {
  Incoming {
    id: "{hour}",
    outlet,
    published: now - 720h + 1h * hour,
    headline: lettered(text).join(" "),
    body: none,
  }
}

fn post(id: Int, outlet: Str, hour: Int, headline: [Text], body: [Text]) -> Incoming {
  Incoming {
    ..article(outlet, hour, "x"),
    id: "{id}",
    headline: headline.join(" "),
    body: body.join(" "),
  }
}

// Each length is carried by an outlet of its own.
fn first_words(count: Int, hour: Int = 0) -> Incoming {
  post(hour, "outlet {count}", hour, ["news"], numbered("word", count))
}

// The flash has words of one letter, which aren't weighed.
fn from_wire(id: Int, hour: Int, headline: Str, more: Str = "") -> Incoming {
  flash = "abcdefghijkl".char_list().map(c => "{c}")
  post(id, "wire", hour, lettered(headline), flash + lettered(more))
}

fn filed(batch: [Incoming]) -> Archive {
  var archive = Archive.new(Letters.standard())
  _ = archive.file(batch, now)
  archive
}

fn Archive.stories(self) -> List<Size> {
  List.filled_by(@ledger.entries.size, at => @ledger.story_of(at))
}

fn Archive.reprints(self) -> List<ArticleNumber?> { @ledger.entries.map(entry => entry.reprint_of) }

fn Archive.knowledge(self) -> (Vocabulary, List<Keywords>) {
  (@vocabulary, @topics.map(topic => topic.keywords))
}

// Files a reprint by itself, and returns true if that changed how anything is weighed.
fn Archive.learns_from(edit self, reprint: Incoming) -> Bool {
  before = @knowledge()
  _ = @file([reprint], now)
  expect @ledger.entries[@ledger.entries.size - 1].reprint_of is not none
  @knowledge() != before
}

test "articles join the stories of earlier runs, or start their own" {
  var archive = filed([article("a", 0, "abcde"), article("a", 1, "vwxyz")])
  _ = archive.file(
    [article("b", 2, "wxyzq"), article("b", 3, "klmno"), article("b", 4, "abcdf")],
    now,
  )
  expect archive.stories() == [0, 1, 1, 2, 0] and archive.ledger.runs() == 2
}

test "stories merge once articles show that they're one, and the older identifier stays" {
  var archive = filed([article("a", 0, "abcdef"), article("b", 1, "uvwxyz")])
  _ = archive.file([article("c", 2, "abcuvwxy")], now)
  expect archive.stories() == [0, 1, 1]
  _ = archive.file([article("d", 3, "abcdeuvwxyz"), article("e", 4, "abcdefuvwxyz")], now)
  expect archive.stories() == [0, 0, 0, 0, 0]
  _ = archive.file([article("f", 5, "zyxwvu")], now)
  expect archive.ledger.entries[5].filed_under == 0
}

test "one roundup can't merge two unrelated stories, however widely it's reprinted" {
  roundups = List.filled_by(5, at => article("outlet {at}", 2, "abcdefuvwxyz"))
  archive = filed([article("a", 0, "abcdef"), article("b", 1, "uvwxyz")] + roundups)
  expect archive.stories()[..2] == [0, 1]
}

test "a faded story returns under its identifier" {
  var archive = filed([article("a", 0, "abcdef")])
  _ = archive.file([article("b", 600, "abcdeq")], now)
  expect archive.stories() == [0, 0]
}

test "a date in the future doesn't keep a story from fading" {
  var archive = filed([article("a", 90_000, "abcdefghi")])
  _ = archive.file([article("b", 800, "abcDEFGHI")], now + 80h)
  expect archive.stories() == [0, 1]
}

test "an outlet is one source, however its name is spelled" {
  archive = filed([article("الإمارة  TV", 0, "abcde"), article(" الاماره tv", 1, "abcdf")])
  expect archive.ledger.sources()[0].size == 1
}

type Word = a | b | c | d | e | f | g | h | i | j | k | l | m | n
type Step = write(Outlet, List<Word>) | reprint(Outlet, of: u8) | resend(u8) | wait(hours: u8) | run

test "no history loses an article, splits a story or lets a reprint add a source" (
  steps: List<Step>,
) {
  var archive = Archive.new(Letters.standard()), sent = List<Incoming>(), batch = List<Incoming>()
  var hour = 0
  for step in steps + [Step.run] {
    match step {
      :write(outlet, text) => {
        written = article(outlet.name, hour, "z" + text.map(word => word.name).join(""))
        sent.push(Incoming { ..written, id: "{sent.size}" })
        batch.push(sent[sent.size - 1])
      }
      :reprint(outlet, of) => if not sent.is_empty() {
        sent.push(Incoming { ..sent[Int(of) % sent.size], outlet: outlet.name, id: "{sent.size}" })
        batch.push(sent[sent.size - 1])
      }
      :resend(which) => if not sent.is_empty() { batch.push(sent[Int(which) % sent.size]) }
      :wait(hours) => hour += Int(hours)
      :run => {
        before = archive.stories()
        _ = archive.file(replace(edit batch, []), now)
        for at, story in before {
          expect archive.ledger.successor(story) == archive.ledger.story_of(at)
        }
      }
    }
  }

  entries = archive.ledger.entries
  expect entries.map(entry => (entry.article.id, entry.article.headline)).sorted()
    == sent.map(incoming => ("{incoming.id}", "{incoming.headline}")).sorted()
  for story, members in archive.ledger.members() {
    texts = Set.of(members.map(at => entries[at].article.headline))
    outlets = Set.of(members.map(at => entries[at].article.outlet))
    expect min(members.size, 1)
      <= archive.ledger.sources()[story].size
      <= min(texts.size, outlets.size)

    // A story fades by its latest article, which may be a reprint or have come by a merge.
    if members.map(at => entries[at].article.seen).max() is some(latest) {
      expect archive.topics[story].last_seen == latest
    }
  }
}

test "an archive isn't read if its parts are out of step" {
  var archive = filed([article("a", 0, "abcdef"), article("b", 1, "uvwxyz")])
  expect bytes.try_decode<Archive>(bytes.encode(archive)) is not none

  match each("fingerprint", "wording", "weight", "topic", "merge") {
    "fingerprint" => _ = archive.fingerprints.pop()
    "wording" => _ = archive.wordings.pop()
    "weight" => archive.weights.push(Keywords.empty())
    "topic" => _ = archive.topics.pop()
    else => _ = archive.ledger.merge(0, 1, 0)
  }

  expect bytes.try_decode<Archive>(bytes.encode(archive)) is none
}
