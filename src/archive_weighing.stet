// Counts the words of a batch, and gives each of its articles its keywords.
part of archive

// The whole batch is counted before any of it is weighed. A text that's left out gets no keywords.
// `bylines` has the filed articles, which `filed_headlines` is about, and then the batch.
fn weigh(
  edit vocabulary: Vocabulary,
  letters: Letters,
  bylines: [Byline],
  filed_headlines: [Text?],
  texts: [Comparable],
  kinds: [Kind],
  is_weighed: [Bool],
) -> List<Keywords> {
  stemmer = Stemmer.new(letters)
  var earlier = Headlines.new()
  for number, filed in filed_headlines {
    text = filed else continue
    earlier.add(headline_of(bylines[number], stemmer.stems(words.of_normal(text))))
  }

  var mentions = List.filled(texts.size, Mentions())
  for at, text in texts {
    if not is_weighed[at] { continue }
    stems = stemmer.stems(words.of_normal(text.headline))
    body = stemmer.stems(words.of_normal(text.body))
    headline = headline_of(bylines[filed_headlines.size + at], stems)
    mentions[at] = vocabulary.learn(stems, body, earlier.echoed_by(headline, body))
    if kinds[at] is :original(_, _) { earlier.add(headline) }
  }

  mentions.map(counts => vocabulary.weigh(counts))
}

fn headline_of(byline: Byline, stems: [Text]) -> Headline {
  Headline { source: byline.source, published: byline.published, stems: Set.of(stems) }
}

// Returns the normalized headline of each filed article, if it's an original that the batch could
// echo. The batch is in order of publication.
fn headlines_near(batch: [Byline], ledger: Ledger, letters: Letters) -> List<Text?> {
  ledger.entries.map(entry => {
    if entry.reprint_of is none and is_near(batch, entry.article.published) {
      letters.normalize(entry.article.headline)
    } else {
      none
    }
  })
}

fn is_near(batch: [Byline], published: Moment) -> Bool {
  next = batch.partition_point(byline => byline.published < published)
  neighbors = batch[..next].last_items(1) + batch[next..].first_items(1)
  neighbors.any(byline => reprints.in_same_cycle(byline.published, published))
}
