// Which articles are weighed: fuller copies first, and then echoes.
import ./fixtures { Outlet, now, numbered }

test "a fuller copy is over twice as long as the original, and as every fuller copy before it" {
  var archive = filed([first_words(12)])
  weighed = [24, 25, 26, 50, 13, 51, 102, 103].filter(n => archive.learns_from(first_words(n)))
  expect weighed == [25, 51, 103]
}

test "credits and words that say nothing count toward a fuller copy, and a headline doesn't" {
  var archive = filed([first_words(12)])
  body = ["في", "من"] + numbered("word", 22)
  expect not archive.learns_from(post(0, "a", 1, numbered("headline", 30), body))
  expect archive.learns_from(post(0, "b", 1, ["news"], body + ["على"]))
}

test "a late reprint that's found by its phrases can be a fuller copy, even of no body at all" {
  var archive = filed([first_words(60), article("a", 0, notice("ABCDEF"))])
  expect archive.learns_from(first_words(121, hour: 600))

  repeated = article("b", 600, notice("ABCDEF"))
  expect not archive.learns_from(repeated)
  body = lettered("ABCDEFabcd").join(" ")
  expect archive.learns_from(Incoming { ..repeated, outlet: "c", body })
}

test "a fuller copy of a reprint is measured against the original, which may be its own outlet's" {
  (count, is_one_batch) = (each(24, 25), each(true, false))
  posts = [
    first_words(12),
    first_words(20, hour: 1),
    Incoming { ..first_words(count, hour: 2), outlet: "outlet 12" },
  ]
  var archive = Archive.new(Letters.standard())
  for batch in posts.chunks(if is_one_batch { 3 } else { 1 }) { _ = archive.file(batch, now) }
  expect archive.reprints() == [none, 0, 0]
  expect (archive.knowledge() != filed(posts[..1]).knowledge()) == (count == 25)
}

test "a fuller copy tells the story that absorbed its original's" {
  flash = numbered("word", 12)
  var archive = filed([post(0, "a", 0, ["news"], numbered("other", 12)), first_words(12, hour: 1)])
  for hour in 2..6 {
    both = numbered("other", 12).reversed() + flash.reversed()
    _ = archive.file([post(hour, "a", hour, ["news"], both)], now)
  }

  expect archive.ledger.entries[1].filed_under == 1 and archive.ledger.story_of(1) == 0
  known = archive.topics[0].keywords.words.size
  expect archive.learns_from(first_words(40, hour: 6))
  expect archive.topics.map(topic => topic.keywords.words.size) == [known + 28, 0]
}

type FlashWords = Int where 12 <= it <= 20
type DetailWords = Int where 21 <= it <= 38
type Flashes = Int where 1 <= it <= 4

test "a follow-up on a dispatch's details isn't new, whatever flashes came first" (
  flash_words: FlashWords,
  detail_words: DetailWords,
  flashes: Flashes,
  is_one_batch: Bool,
) {
  (flash, details) = (numbered("flash", flash_words), numbered("detail", detail_words))
  var posts = List.filled_by(flashes, at => post(0, "wire {at}", at, ["urgent"], flash))
  posts.push(post(0, "paper", 5, details[..2], flash + details))
  posts.push(post(0, "weekly", 6, details[..2], details.reversed()))

  var archive = Archive.new(Letters.standard())
  for batch in posts.chunks(if is_one_batch { posts.size } else { 1 }) {
    _ = archive.file(batch, now)
  }

  expect archive.ledger.sources().map(sources => sources.keys()) == [["wire 0", "weekly"]]
}

type Event = budget | storm

// Several of these are twice another, or one word to either side of that.
table Length | words: Int {
  w12        | 12
  w13        | 13
  w24        | 24
  w25        | 25
  w50        | 50
  w51        | 51
  w103       | 103
  w210       | 210
}

type Credit = Int where 0 <= it <= 2

// The start of an event's dispatch, after the outlet's credit and under the outlet's own headline.
data Cut { outlet: Outlet, event: Event, length: Length, credit: Credit = 0, hour: Delay = 0 }

fn Cut.headline(self) -> List<Text> { numbered("{@event.name}by{@outlet.name}", 2) }

fn Cut.body(self) -> List<Text> {
  numbered(@outlet.name, @credit) + numbered(@event.name, @length.words)
}

fn Cut.sent_as(self, id: Int) -> Incoming { post(id, @outlet.name, @hour, @headline(), @body()) }

// A plain model of which articles are weighed: each original, and each fuller copy of one.
fn is_weighed(at: Int, cuts: [Cut], reprint_of: [ArticleNumber?]) -> Bool {
  original = reprint_of[at] else return true
  for earlier in 0..at {
    is_too_long = cuts[at].body().size <= 2 * cuts[earlier].body().size
    is_same_text = earlier == original or reprint_of[earlier] == original
    if is_too_long and is_same_text and is_weighed(earlier, cuts, reprint_of) { return false }
  }

  true
}

type Cuts = List<Cut> where it.size <= 4
type Runs = List<Cuts> where it.size <= 3

test "rarity and what stories are about come from originals and fuller copies alone" (runs: Runs) {
  var archive = Archive.new(Letters.standard()), sent = List<Cut>()
  var vocabulary = Vocabulary.new(), about = Map<Int, Keywords>()
  for run in runs {
    first = sent.size
    _ = archive.file(List.filled_by(run.size, at => run[at].sent_as(first + at)), now)
    sent.extend(run)

    entries = archive.ledger.entries
    cuts = entries.map(entry => sent[entry.article.id.to_int() else panic("ids are numbers")])
    var mentions = Map<Int, Mentions>()
    for at in first..cuts.size {
      if is_weighed(at, cuts, archive.reprints()) {
        mentions[at] = vocabulary.learn(cuts[at].headline(), cuts[at].body())
      }
    }

    for at, counts in mentions {
      (story, weighed) = (archive.ledger.story_of(at), vocabulary.weigh(counts))
      expect archive.weights_of([at]) == [weighed]
      about[story] = about.get(story).map(known => known.plus(weighed)) else weighed
    }

    expect archive.vocabulary == vocabulary
    for at in first..cuts.size {
      if not mentions.has(at) { expect archive.weights_of([at]) == [Keywords.empty()] }
    }

    // The model doesn't know when a merge happened, which changes the sums.
    for story, keywords in about {
      if archive.ledger.stories.count(other => other.leads_to == story) == 1 {
        expect archive.topics[story].keywords == keywords
      }
    }
  }
}

test "however often and late a text is carried again, it tells its original's story nothing more" (
  earlier: Cuts,
  text: Cut,
  hours: List<Delay>,
) {
  var archive = filed(List.filled_by(earlier.size, at => earlier[at].sent_as(at)))
  _ = archive.file([text.sent_as(earlier.size)], now)
  var told = Set.of([archive.reprints()[earlier.size] else earlier.size])
  for at, hour in hours.first_items(6) {
    before = archive.knowledge()
    _ = archive.file([post(0, "outlet {at}", hour, text.headline(), text.body())], now)
    original = archive.reprints()[earlier.size + 1 + at] else panic("it's the same text")
    if told.has(original) { expect archive.knowledge() == before }
    told.add(original)
  }
}

// An outlet can't reprint itself, so each of the wire's versions is an original.
test "each original has fuller copies of its own, even of a text that has been weighed" {
  versions = [
    Cut { outlet: :one, event: :storm, length: :w12 },
    Cut { outlet: :one, event: :storm, length: :w103, hour: 1 },
  ]
  dispatch = Cut { outlet: :two, event: :storm, length: :w210, hour: 2 }
  var archive = filed([versions[0].sent_as(0), versions[1].sent_as(1)])
  expect archive.learns_from(dispatch.sent_as(2))
  expect archive.learns_from(Cut { ..dispatch, outlet: :three, hour: 80 }.sent_as(3))
  expect archive.reprints() == [none, none, 0, 1]
}

test "an article keeps the weights that it was filed with, as its words become common" {
  var archive = filed([article("a", 0, "abcdef")])
  as_filed = archive.topics[0].keywords
  for hour in 1..9 { _ = archive.file([article("a", hour, "ab{hour}")], now) }
  expect archive.weights_of([0]) == [as_filed]
}

// Each bit of `headline` and `body` stands for a word. Agency copy is reprinted by other outlets.
data Report { outlet: Outlet, day: Day, late: Bool, headline: u8, body: u8, is_agency_copy: Bool }
type Day = Int where 0 <= it <= 6
type Reports = List<Report> where it.size <= 6
type Deliveries = List<Reports> where it.size <= 3

fn Report.hour(self) -> Int {
  24 * @day + if @late { 1 } else { 0 }
}

fn Report.texts(self, id: Int) -> (List<Text>, List<Text>) {
  agency_copy = numbered("agency", if @is_agency_copy { 40 } else { 0 })
  (chosen(@headline) + ["id{id}"], chosen(@body) + agency_copy)
}

// A plain model of the rule for echoes. Returns the words that the report isn't counted for.
fn echoed_words(report: Report, originals: [Report]) -> Set<Text>? {
  recent = originals.filter(earlier => {
    earlier.outlet != report.outlet and (earlier.hour() - report.hour()).abs() <= 72
  })

  is_echo = recent.any(earlier => {
    in_headline = chosen(earlier.headline & report.headline).size
    in_body = chosen(earlier.headline & report.body & ~report.headline).size
    size = earlier.texts(0).0.size
    in_headline >= 2 and in_headline + in_body >= max(3, size.ceil_div(2))
  })

  if not is_echo { return none }
  Set.of(recent.flat_map(earlier => chosen(earlier.headline & (report.headline | report.body))))
}

test "just the echoes are left out of the counts, whichever batches they come in" (
  runs: Deliveries,
) {
  var archive = Archive.new(Letters.standard()), sent = List<Report>()
  for run in runs {
    batch = List.filled_by(run.size, at => {
      (headline, body) = run[at].texts(sent.size + at)
      post(sent.size + at, run[at].outlet.name, run[at].hour(), headline, body)
    })

    _ = archive.file(batch, now)
    sent.extend(run)
  }

  var vocabulary = Vocabulary.new(), originals = List<Report>()
  for entry in archive.ledger.entries {
    if entry.reprint_of is not none { continue }
    id = entry.article.id.to_int() else panic("ids are numbers")
    (headline, body) = sent[id].texts(id)
    _ = vocabulary.learn(headline, body, echoed_words(sent[id], originals))
    originals.push(sent[id])
  }

  expect archive.vocabulary == vocabulary
}

test "a wire's many cables don't run together, though papers reprint their headlines" {
  var posts = List<Incoming>()
  for at in 0..60 {
    headline = numbered("greets", 4) + numbered("country{at}x", 2)
    for outlet in ["wire", "paper"] { posts.push(post(at, outlet, at, headline, [])) }
  }

  expect filed(posts).ledger.members().map(members => members.size) == List.filled(60, 2)
}
