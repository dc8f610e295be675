// Runs the hand-written news in samples/, which the thresholds were chosen by.
import ./archive { Archive }
import ./batch { Incoming }
import ./fixtures { now }
import ./letters { Letters }

const files = embed "../samples/"

// Files each sample as a run, and lists each article's story, with a star for a reprint.
fn story_labels(rewrite: fn(edit Incoming)) -> Text {
  var archive = Archive.new(Letters.standard())
  for (_, contents) in files {
    var articles = batch.parse(contents)
    for edit article in articles { rewrite(edit article) }
    _ = archive.file(articles, now)
  }

  var cells = List<Text>()
  for at, entry in archive.ledger.entries {
    cells.push("{archive.ledger.story_of(at) + 1}{if entry.reprint_of is none { "" } else { "*" }}")
  }

  cells.join(" ")
}

// 1 is the tanker fire, which absorbs 3, the oil slick. 2 is the metro and 4 the exhibition. The
// warehouse fire, the oil price and the fog share words with those, but are other news.
const expected = "1 1* 1* 1 2 1 4 1 1 1 2 5 6 4 7"

test "the samples are grouped as an editor would" {
  expect story_labels((edit _) => {}) == expected
}

test "the fog doesn't join the metro story, even before that fades" {
  expect story_labels((edit article) => article.published = min(article.published, now - 750h))
    == expected
}

table Respelling | from: Str | to: Str {
  hamza          | "ا"       | "إ"
  no_hamza       | "أ"       | "ا"
  open_ta        | "ة"       | "ه"
  dotless_ya     | "ي"       | "ى"
  persian_kaf    | "ك"       | "ک"
  ligature       | "لا"      | "ﻻ"
  stretched      | "ل"       | "لـــ"
  vowel          | "ن"       | "نَ"
  doubled        | "ر"       | "رُّ"
  digit          | "2"       | "٢"
}

test "however each outlet spells, the grouping is the same" (respellings: List<Respelling>) {
  var turn = 0
  respelled = story_labels((edit article) => {
    for respelling in respellings {
      turn += 1
      if turn % 3 == 0 { continue }
      article.outlet = article.outlet.replace(respelling.from, respelling.to)
      article.headline = article.headline.replace(respelling.from, respelling.to)
      article.body = article.body.map(body => body.replace(respelling.from, respelling.to))
    }
  })

  expect respelled == expected
}
