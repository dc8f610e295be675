// Stands in for what earlier versions didn't save. They began to keep wordings, then lengths, and
// then weights. Bodies aren't kept, so none of those can be worked out afterward, and one archive
// may have articles from each of these versions.
part of archive

// Gives an empty wording to each filed article that has none. That opens no other text.
fn fill_in_wordings(edit wordings: List<Wording>, filed: Size) {
  wordings.grow_to(filed, Wording {})
}

// An empty wording is either that of an empty body, or one that was filled in. Lengths came after
// wordings, so once an original has a length, all later wordings are real. Before that the two
// can't be told apart, so both are estimated.
fn body_sizes(
  fingerprints: [Fingerprint],
  wordings: [Wording],
  lengths: Lengths,
) -> List<BodySize> {
  first_certain = lengths.first_original() else wordings.size
  List.filled_by(wordings.size, number => {
    counted = wordings[number].hashes.size
    if counted == 0 and number < first_certain {
      BodySize { words: fingerprints[number].words(), is_estimated: true }
    } else {
      BodySize { words: counted }
    }
  })
}

// Returns the keywords that each of these articles was filed with. Where those weren't kept, an
// original is weighed by its headline alone, and a reprint has none.
fn Archive.weights_of(self, articles: [ArticleNumber]) -> List<Keywords> {
  stemmer = Stemmer.new(@letters)
  first_kept = @ledger.entries.size - @weights.size
  articles.map(number => {
    entry = @ledger.entries[number]
    if number >= first_kept {
      @weights[number - first_kept]
    } else if entry.reprint_of is none {
      @vocabulary.weigh_headline(stemmer.stems(words.split(@letters, entry.article.headline)))
    } else {
      Keywords.empty()
    }
  })
}
