// What the claims about filing a batch are stated in. Only claims and proofs use any of it, even
// `spotted` and `assessed`, which are ordinary functions because they run the filing's own steps.
part of archive

pub spec fn Archive.has_all(self, batch: [Incoming]) -> Bool {
  every incoming in batch {
    spec key = (source_of(incoming.outlet, @letters), incoming.id)
    any entry in @ledger.entries { key_of(entry.article) == key }
  }
}

spec fn is_as_sent(article: Article, incoming: Incoming) -> Bool {
  article.id == incoming.id
    and article.outlet == incoming.outlet
    and article.headline == incoming.headline
    and article.published == incoming.published
}

spec fn is_first_version(article: Article, batch: [Incoming], letters: Letters) -> Bool {
  every incoming in batch {
    if key_of(article) == (source_of(incoming.outlet, letters), incoming.id) {
      article.published <= incoming.published
    }
  }
}

spec fn is_same_article(one: Byline, other: Byline) -> Bool {
  one.source == other.source and one.id == other.id
}

// Returns what `classify` makes of each article that has been filed since `before`.
fn Archive.spotted(self, before: Archive) -> List<Kind> {
  claim result.size == @ledger.entries.size - before.ledger.entries.size

  classify(
    bylines_in(@ledger),
    @fingerprints,
    @wordings,
    before.ledger.originals(),
    before.lengths,
  ).kinds
}

// All that `file_new` works out before it places the articles. A claim can only name the outcome of
// those steps by repeating them, and `file_new` is proved to agree with this copy.
data Assessment {
  fingerprints: List<Fingerprint>,
  wordings: List<Wording>,
  lengths: Lengths,
  vocabulary: Vocabulary,
  kinds: List<Kind>,
  keywords: List<Keywords>,
}

fn assessed(archive: Archive, articles: [Article], texts: [Comparable]) -> Assessment? {
  var fingerprints = copy archive.fingerprints, wordings = copy archive.wordings
  var vocabulary = copy archive.vocabulary
  remember(edit fingerprints, edit wordings, texts)
  first = archive.ledger.entries.size
  bylines = bylines_with(archive.ledger, articles)
  Classified { kinds, is_weighed, lengths } =
    classify(bylines, fingerprints, wordings, archive.ledger.originals(), archive.lengths)
  headlines = headlines_near(bylines[first..], archive.ledger, archive.letters)
  keywords = weigh(edit vocabulary, archive.letters, bylines, headlines, texts, kinds, is_weighed)
  Assessment { fingerprints, wordings, lengths, vocabulary, kinds, keywords }
}

spec fn is_filing(
  before: Archive,
  articles: List<Article>,
  texts: List<Comparable>,
  after: Archive,
) -> Bool {
  opaque

  assessed(before, articles, texts) is some(found)
    and identical(after.letters, before.letters)
    and identical(after.fingerprints, found.fingerprints)
    and identical(after.wordings, found.wordings)
    and identical(after.lengths, found.lengths)
    and identical(after.vocabulary, found.vocabulary)
    and identical(after.weights, before.weights + found.keywords)
    and placing.has_added(before.ledger, after.ledger, articles)
    and placing.is_placing(
      before.ledger, before.topics, articles, found.kinds, found.keywords, after.ledger,
      after.topics,
    )
}
