// Finds which of a batch's articles are reprints, repeats or other news in an old form.
part of archive

// Returns the kind of each article from `first` on.
fn find_reprints(
  bylines: [Byline],
  fingerprints: [Fingerprint],
  wordings: [Wording],
  first: ArticleNumber,
) -> List<Kind> {
  var finder = Finder.new(fingerprints[first..], fingerprints[..first])
  index = openings.Index.new(wordings, first)
  var kinds = List<Kind>()
  for number in first..fingerprints.size {
    lookalikes = finder.lookalikes(fingerprints[number], fingerprints)
    repeated = first_repeated(number, lookalikes, index, bylines, fingerprints, wordings)
    kind = kind_of(bylines[number], lookalikes, repeated, bylines)

    // Whichever way it's spotted, a reprint goes with the first article that it copies.
    before = if kind is :reprint(copied) { copied } else { number }
    opened =
      index.first_copy(number, before, earlier => may_open(bylines[earlier], bylines[number]))
    kinds.push(if opened is some(copied) { :reprint(copied) } else { kind })
    finder.remember(number, fingerprints[number])
  }

  kinds
}

// An opening only makes a reprint between two outlets, and within one news cycle.
fn may_open(one: Byline, other: Byline) -> Bool {
  reprints.in_same_cycle(one.published, other.published) and one.source != other.source
}

// Returns the first of its own outlet's articles that this one repeats.
fn first_repeated(
  number: ArticleNumber,
  lookalikes: [Lookalike],
  index: openings.Index,
  bylines: [Byline],
  fingerprints: [Fingerprint],
  wordings: [Wording],
) -> ArticleNumber? {
  if wordings[number].can_open() {
    return index.first_copy(
      number,
      number,
      earlier => may_repeat(bylines[earlier], bylines[number]),
    )
  }

  // A body this short is fingerprinted together with its headline.
  lookalikes.map(lookalike => lookalike.number).first_where(earlier => {
    may_repeat(bylines[earlier], bylines[number])
      and not wordings[earlier].can_open()
      and fingerprints[earlier] == fingerprints[number]
  })
}

fn may_repeat(one: Byline, other: Byline) -> Bool {
  reprints.in_same_cycle(one.published, other.published) and one.source == other.source
}

// Only another outlet's article can be reprinted, since one outlet's articles may share a long
// notice or a template and still be about different things.
fn kind_of(
  article: Byline,
  lookalikes: [Lookalike],
  repeated: ArticleNumber?,
  bylines: [Byline],
) -> Kind {
  var same_form = List<ArticleNumber>()
  for lookalike in lookalikes {
    earlier = bylines[lookalike.number]
    if not reprints.is_same_copy(lookalike.overlap, earlier.published, article.published) {
      same_form.push(lookalike.number)
    } else if earlier.source != article.source {
      return :reprint(lookalike.number)
    }
  }

  :original(same_form, repeated)
}
