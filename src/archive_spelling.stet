// Proves that spelling never changes how articles are grouped. Nothing calls this code.
part of archive

// The two archives differ only in how their articles were spelled.
pub spec fn Archive.is_like(self, other: Archive) -> Bool {
  @ledger.is_grouped_like(other.ledger)
    and identical(@letters, other.letters)
    and identical(@vocabulary, other.vocabulary)
    and identical(@fingerprints, other.fingerprints)
    and identical(@topics, other.topics)
    and identical(@wordings, other.wordings)
    and identical(@lengths, other.lengths)
    and identical(@weights, other.weights)
    and every at, entry in @ledger.entries {
      has_like_headline(entry.article, other.ledger.entries[at].article, @letters)
    }
}

// Later articles are compared with the headlines in the ledger, to see if they're echoes.
spec fn has_like_headline(one: Article, other: Article, letters: Letters) -> Bool {
  opaque

  letters.normalize(one.headline) == letters.normalize(other.headline)
}

// The same article, with texts that have the same normalized form.
pub fn is_respelling(one: Incoming, other: Incoming, letters: Letters) -> Bool {
  one.id == other.id
    and one.published == other.published
    and letters.normalize(one.outlet) == letters.normalize(other.outlet)
    and letters.normalize(one.headline) == letters.normalize(other.headline)
    and letters.normalize(body_of(one)) == letters.normalize(body_of(other))
}

// Archives that were alike still are once one has filed a batch, and the other a respelling of it.
pub fn spelling_is_ignored(
  edit one: Archive,
  edit other: Archive,
  batch: [Incoming],
  respelled: [Incoming],
  now: Moment,
) -> ProofOnly<Bool> {
  proved require one.is_like(other), batch.size == respelled.size
  proved require every at, incoming in batch { is_respelling(incoming, respelled[at], one.letters) }
  claim result

  spec one_before = one
  spec other_before = other
  _ = one.file(batch, now)
  _ = other.file(respelled, now)
  spec mine = one_before.sift(batch, now)
  spec theirs = other_before.sift(respelled, now)
  proof siftings_agree(one_before, other_before, batch, respelled, now)
  proof filings_agree(
    one_before, other_before, mine.articles, theirs.articles, mine.texts, one, other,
  )
  proof_only(one.is_like(other))
}

proof fn siftings_agree(
  one: Archive,
  other: Archive,
  batch: [Incoming],
  respelled: [Incoming],
  now: Moment,
) {
  require one.is_like(other), batch.size == respelled.size
  require every at, incoming in batch { is_respelling(incoming, respelled[at], one.letters) }

  spec mine = one.sift(batch, now)
  spec theirs = other.sift(respelled, now)
  claim identical(mine.texts, theirs.texts) and mine.articles.size == theirs.articles.size
  claim every at, article in mine.articles { article.is_like(theirs.articles[at]) }
  claim every at, article in mine.articles {
    has_like_headline(article, theirs.articles[at], one.letters)
  }

  // The order of filing is chosen from the same bylines.
  prove every at, article in mine.sent { article.is_like(theirs.sent[at]) }
  prove every at, article in mine.sent { has_like_headline(article, theirs.sent[at], one.letters) }
  prove identical(bylines_of(mine.sent), bylines_of(theirs.sent))
  prove identical(bylines_in(one.ledger), bylines_in(other.ledger))
}

proof fn filings_agree(
  one: Archive,
  other: Archive,
  articles: List<Article>,
  respelled: List<Article>,
  texts: List<Comparable>,
  one_after: Archive,
  other_after: Archive,
) {
  require one.is_like(other), articles.size == respelled.size
  require every at, article in articles { article.is_like(respelled[at]) }
  require every at, article in articles { has_like_headline(article, respelled[at], one.letters) }
  require is_filing(one, articles, texts, one_after),
    is_filing(other, respelled, texts, other_after)
  claim one_after.is_like(other_after)

  if assessed(one, articles, texts) is some(mine)
      and assessed(other, respelled, texts) is some(theirs) {
    prove identical(one.ledger.originals(), other.ledger.originals())
    prove identical(bylines_with(one.ledger, articles), bylines_with(other.ledger, respelled))
    spec batch = bylines_with(one.ledger, articles)[one.ledger.entries.size..]
    prove identical(
      headlines_near(batch, one.ledger, one.letters),
      headlines_near(batch, other.ledger, one.letters),
    )
    placing.placings_agree(
      one.ledger, other.ledger, one.topics, articles, respelled, mine.kinds, mine.keywords,
      one_after.ledger, other_after.ledger, one_after.topics, other_after.topics,
    )
  }
}
