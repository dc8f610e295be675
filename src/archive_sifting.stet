// Picks out the articles of a batch that haven't been filed before, and puts them in order.
part of archive

// The articles of a batch that weren't filed, because their ids were known. `resent` counts those
// that came with the same text again, and `revisions` has those that came with another.
pub data Receipt { resent: Int = 0, revisions: List<Article> = [] }

// An article's text in normalized form, which is all that the grouping gets to see of it.
data Comparable { headline: Text, body: Text }

// All that was sent, and then the new articles and their texts in the order to file them.
data Sifted { sent: List<Article>, articles: List<Article>, texts: List<Comparable> }

fn Archive.sift(self, batch: [Incoming], now: Moment) -> Sifted {
  claim result.texts.size == result.articles.size
  claim result.articles.all_distinct(article => key_of(article))
  claim every article in result.articles { is_first_version(article, batch, @letters) }
  claim every article in result.articles {
    (any incoming in batch { is_as_sent(article, incoming) })
      and every entry in @ledger.entries { key_of(entry.article) != key_of(article) }
  }

  claim every incoming in batch {
    spec key = (source_of(incoming.outlet, @letters), incoming.id)
    (any entry in @ledger.entries { key_of(entry.article) == key })
      or any article in result.articles { key_of(article) == key }
  }

  sent = articles_of(batch, @letters, now)
  order = filing_order(bylines_in(@ledger), bylines_of(sent))
  Sifted {
    articles: order.map(at => sent[at]),
    texts: order.map(at => comparable(batch[at], @letters)),
    sent,
  }
}

fn articles_of(batch: [Incoming], letters: Letters, now: Moment) -> List<Article> {
  batch.map(incoming => article_of(incoming, letters, now))
}

fn article_of(incoming: Incoming, letters: Letters, now: Moment) -> Article {
  claim is_as_sent(result, incoming) and result.source == source_of(incoming.outlet, letters)

  Article {
    id: incoming.id,
    outlet: incoming.outlet,
    source: source_of(incoming.outlet, letters),
    headline: incoming.headline,
    published: incoming.published,
    seen: min(incoming.published, now),
    digest: xxh.xxh64(body_of(incoming), xxh.xxh64(incoming.headline)),
  }
}

fn comparable(incoming: Incoming, letters: Letters) -> Comparable {
  Comparable {
    headline: letters.normalize(incoming.headline),
    body: letters.normalize(body_of(incoming)),
  }
}

fn body_of(incoming: Incoming) -> Str {
  if incoming.body is some(text) { text[..] } else { "" }
}

// Returns the positions in the batch of the articles that haven't been seen before.
fn filing_order(filed: [Byline], batch: [Byline]) -> List<Size> {
  claim every at in result { at < batch.size }

  // Each article of the batch is either filed already or chosen, and never both or chosen twice.
  claim every byline in batch {
    (any earlier in filed { is_same_article(earlier, byline) })
      or any at in result { is_same_article(batch[at], byline) }
  }

  claim every at in result {
    every earlier in filed { not is_same_article(earlier, batch[at]) }
  }

  claim result.all_distinct(at => (batch[at].source, batch[at].id))

  // Of an article's versions, the one that was published first is chosen.
  claim every at in result {
    every byline in batch {
      if is_same_article(batch[at], byline) { batch[at].published <= byline.published }
    }
  }

  // The earliest carrier of a text is its source, and an article's earliest version is its first,
  // whatever order the feed lists them in.
  var by_date = List.filled_by(batch.size, at => Size(at))
  by_date.sort_by(at => (batch[at].published, batch[at].source, batch[at].id))

  var known = Set<(Text, Text)>(), order = List<Size>()
  for byline in filed { known.add((byline.source, byline.id)) }
  for done, at in by_date {
    invariant every chosen in order { by_date[..done].has(chosen) }
    invariant every key in known {
      (any earlier in filed { key.0 == earlier.source and key.1 == earlier.id })
        or any chosen in order { key.0 == batch[chosen].source and key.1 == batch[chosen].id }
    }

    invariant every earlier in filed { known.has((earlier.source, earlier.id)) }

    byline = batch[at]
    if not known.has((byline.source, byline.id)) {
      known.add((byline.source, byline.id))
      order.push(at)
    }
  }

  order
}

// The ledger has the first version of each article that was sent, and `added` of them are new.
fn receipt_for(sent: [Article], added: Size, ledger: Ledger) -> Receipt {
  if added == sent.size { return Receipt {} }

  digests = Map.of(ledger.entries, entry => (key_of(entry.article), entry.article.digest))
  revisions = sent.filter(article => digests[key_of(article)] != article.digest)
  Receipt { resent: sent.size - added - revisions.size, revisions }
}
