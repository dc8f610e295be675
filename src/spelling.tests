// Files generated news twice, once in plain spelling and once with every letter respelled at
// random.
import random { Rng }
import ./archive { Archive, is_respelling }
import ./batch { Incoming }
import ./fixtures { now }
import ./letters { Letters }

// Each line has a letter and other ways to write it. This isn't read from the program's table, so a
// variant that's dropped from there is noticed.
const spellings = """
  ا أ إ آ ٱ ٲ ٳ ﺍ ﺄ ا\u{653} ا\u{654} ا\u{655}
  ي ى ئ ی ې ے ۓ ﻳ ي\u{654} ے\u{654}
  و ؤ ﻮ و\u{654}
  ه ة ۀ ہ ھ ە ۂ ﺔ ہ\u{654}
  ك ک ڪ ﻛ
  ب پ ﺑ
  ج چ
  ز ژ
  ف ڤ ڥ
  ق ڨ
  غ گ
  ل ﻟ
  2 ٢ ۲
  """

// Vowel marks, stretching, and a mark's stand-alone form.
const decorations =
  "\u{64b}\u{64c}\u{64d}\u{64e}\u{64f}\u{650}\u{651}\u{652}\u{670}\u{8f0}\u{640}\u{fe76}"

fn pick<T: Copy>(edit rng: Rng, choices: [T]) -> T { choices[rng.below(choices.size)] }

fn respelled(text: Str, edit rng: Rng) -> Text {
  rows = spellings.lines().map(line => line.words().list())
  var out = ""
  for c in text.chars {
    if rng.chance(0.2) { out.push_char(pick(edit rng, decorations.char_list())) }
    match rows.first_where(row => row[0] == "{c}") {
      some(row) => out.add(pick(edit rng, row))
      none => out.push_char(c)
    }
  }

  out
}

type Event = fire | storm | budget
type Details = Int where 3 <= it <= 30

// Respelling these changes the order in which they sort.
table Outlet | title: Str {
  one        | "الامه"
  two        | "الاهرام 2"
  three      | "كويت"
}

type Step =
  | write(Outlet, about: Event, also: Event, Details)
  | reprint(Outlet, of: u8, kept: Details)
  | resend(u8)
  | wait(hours: u8)
  | run

type Steps = List<Step> where it.size <= 16

// A word of the event's own, with a prefix and an ending, or else one that says nothing.
fn word_about(event: Event, edit rng: Rng) -> Text {
  if rng.chance(0.1) { return pick(edit rng, ["الي", "في", "وقال"]) }

  root = "{["زي", "غو", "جك"][Int(event)]}ق{pick(edit rng, "بجزفقغكل".char_list())}"
  "{pick(edit rng, ["", "ال", "وبال", "كال"])}{root}{pick(edit rng, ["", "ه", "ات", "يه"])}"
}

fn batches_of(steps: [Step], edit rng: Rng) -> List<List<Incoming>> {
  var batches: List<List<Incoming>> = [[]], sent = List<Incoming>(), published = now - 5000h
  for step in steps {
    id = "{sent.size}"
    article: Incoming? = match step {
      :write(outlet, about, also, details) => {
        text = List.filled_by(details, at => word_about([about, also][at % 2], edit rng))
        headline = text[..2].join(" ")
        Incoming { id, outlet: outlet.title, published, headline, body: text.join(" ") }
      }
      :reprint(outlet, of, kept) => sent.get(Int(of) % max(sent.size, 1)).map(copied => {
        body = copied.body.map(text => text.words().list().first_items(kept + 9).join(" "))
        Incoming { ..copied, id, outlet: outlet.title, published, body }
      })
      :resend(which) => sent.get(Int(which) % max(sent.size, 1)).map(earlier => copy earlier)
      :wait(hours) => {
        published += 1h * Int(hours)
        none
      }
      :run => {
        batches.push([])
        none
      }
    }

    if article is some(incoming) {
      sent.push(incoming)
      batches[batches.size - 1].push(incoming)
    }
  }

  batches
}

// In the order of filing, each article's id, its story and what it's a reprint of.
fn grouping(archive: Archive) -> List<(Text, Size, Size?)> {
  ledger = archive.ledger
  List.filled_by(ledger.entries.size, at => {
    (ledger.entries[at].article.id, ledger.story_of(at), ledger.entries[at].reprint_of)
  })
}

test "however any news is spelled, it's grouped and counted alike" (
  steps: Steps,
  seed: u64,
  is_corrected: Bool,
) {
  var rng = random.new(seed)
  var plain = Archive.new(Letters.standard()), varied = Archive.new(Letters.standard())
  for batch in batches_of(steps, edit rng) {
    _ = plain.file(batch, now)
    rewritten = batch.map(incoming => Incoming {
      ..incoming,
      outlet: respelled(incoming.outlet, edit rng),
      headline: respelled(incoming.headline, edit rng),
      body: incoming.body.map(body => respelled(body, edit rng)),
    })

    _ = varied.file(rewritten, now)

    // The proof in src/archive_spelling.stet starts from this.
    for at, incoming in batch { expect is_respelling(incoming, rewritten[at], plain.letters) }

    // An editor then moves an article, if that's allowed.
    if not plain.ledger.entries.is_empty() and is_corrected {
      named = rng.below(plain.ledger.entries.size)
      plain.move([named], none) catch :empties_story {}
      varied.move([named], none) catch :empties_story {}
    }

    // Now and then, one of the runs so far is undone, if it was a move.
    if is_corrected and rng.chance(0.3) {
      run = rng.below(plain.ledger.runs() + 1)
      plain.undo(run) catch _ {}
      varied.undo(run) catch _ {}
    }

    expect grouping(varied) == grouping(plain)
    expect varied.ledger.stories == plain.ledger.stories
    expect varied.ledger.sources() == plain.ledger.sources()
    for at, entry in plain.ledger.entries {
      expect varied.find(respelled(entry.article.outlet, edit rng), entry.article.id) == at
    }
  }
}
