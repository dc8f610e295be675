// Finds which of a batch's articles are reprints, repeats or other news in an old form.
part of archive

// What each article of a batch is, and the archive's lengths once it's filed. Originals and fuller
// copies are weighed. If other reprints were, a widely carried dispatch would make its own rare
// words look common.
data Classified { kinds: List<Kind>, is_weighed: List<Bool>, lengths: Lengths }

// The first three lists have the filed articles and then the batch. `originals` and `lengths` are
// from before it.
fn classify(
  bylines: [Byline],
  fingerprints: [Fingerprint],
  wordings: [Wording],
  originals: [ArticleNumber],
  take lengths: Lengths,
) -> Classified {
  first = originals.size
  sizes = body_sizes(fingerprints[..first], wordings[..first], lengths)
  var families = Families.new(lengths, originals, sizes)
  var finder = Finder.new(fingerprints[first..], fingerprints[..first])
  index = openings.Index.new(wordings, first)
  var kinds = List<Kind>(), is_weighed = List<Bool>()
  for number in first..fingerprints.size {
    lookalikes = finder.lookalikes(fingerprints[number], fingerprints)
    var search = Search { number, lookalikes, bylines, fingerprints, wordings, families }
    kind = search.kind(index)
    size = BodySize { words: wordings[number].hashes.size }
    match kind {
      :reprint(copied) => is_weighed.push(families.note_reprint(size, copied))
      :original(_, _) => {
        families.note_original(size)
        is_weighed.push(true)
      }
    }

    kinds.push(kind)
    finder.remember(number, fingerprints[number])
  }

  Classified { kinds, is_weighed, lengths: families.into_lengths() }
}

// Compares one article with those that were filed before it.
type Search {
  number: ArticleNumber,
  lookalikes: [Lookalike],
  bylines: [Byline],
  fingerprints: [Fingerprint],
  wordings: [Wording],
  families: read Families,
  is_close_to: Map<ArticleNumber, Bool> = Map(),  // by original, which may have many reprints
}

// Only another outlet's article can be reprinted, since one outlet's articles may share a long
// notice or a template and still be about different things.
fn Search.kind(edit self, index: openings.Index) -> Kind {
  (number, lookalikes, bylines) = (@number, @lookalikes, @bylines)
  by_phrases = lookalikes.first_where(lookalike => {
    @is_same_copy(lookalike)
      and bylines[lookalike.number].source != bylines[number].source
      and @counts(lookalike.number)
  })?.number

  // Whichever way it's spotted, a reprint goes with the first article that it copies.
  by_opening = index.first_copy(
    number,
    before: by_phrases else number,
    is_eligible: earlier => may_open(bylines[earlier], bylines[number]),
    counts: earlier => @counts(earlier),
  )
  if (by_opening else by_phrases) is some(copied) { return :reprint(copied) }

  same_form = lookalikes.filter(lookalike => not @is_same_copy(lookalike))
  :original(same_form.map(lookalike => lookalike.number), @first_repeated(index))
}

fn Search.is_same_copy(self, lookalike: Lookalike) -> Bool {
  (mine, theirs) = @words_beside(lookalike.number)
  reprints.is_same_copy(
    lookalike.overlap,
    Printing { published: @bylines[@number].published, words: mine },
    Printing { published: @bylines[lookalike.number].published, words: theirs },
  )
}

// Returns the words in the article's body, and in that one's. An estimate may count the headline,
// so if the earlier one's is estimated, both are.
fn Search.words_beside(self, earlier: ArticleNumber) -> (Size, Size) {
  theirs = @families.sizes[earlier]
  if theirs.is_estimated { return (@fingerprints[@number].words(), theirs.words) }
  (@wordings[@number].hashes.size, theirs.words)
}

// Returns true if the article copies that one in either way, whichever outlets they're from.
fn Search.copies(self, earlier: ArticleNumber) -> Bool {
  at = @lookalikes.partition_point(lookalike => lookalike.number < earlier)
  if @lookalikes.get(at) is some(found) and found.number == earlier and @is_same_copy(found) {
    return true
  }

  reprints.in_same_cycle(@bylines[@number].published, @bylines[earlier].published)
    and @wordings[@number].opens_alike(@wordings[earlier])
}

// Returns true if copying that text makes the article a reprint.
fn Search.counts(edit self, copied: ArticleNumber) -> Bool {
  not @goes_on_differently(copied) and @is_close_to_original(copied)
}

// A teaser may be all stock words, such as a title, which other news opens with too.
fn Search.goes_on_differently(self, copied: ArticleNumber) -> Bool {
  (mine, theirs) = @words_beside(copied)
  if not is_over_twice(mine, theirs) { return false }
  full_texts = @families.full_texts(copied)
  not full_texts.is_empty() and not full_texts.any(text => @copies(text))
}

// A reprint may have other news besides its original's, as a roundup does.
fn Search.is_close_to_original(edit self, copied: ArticleNumber) -> Bool {
  original = @families.originals[copied]
  if original == copied { return true }
  if @is_close_to.get(original) is some(known) { return known }

  is_close = @copies(original)
    or reprints.share_a_quarter(
      @fingerprints[@number],
      @fingerprints[original],
      @wordings[@number],
      @wordings[original],
    )
  @is_close_to[original] = is_close
  is_close
}

// An opening only makes a reprint between two outlets, and within one news cycle.
fn may_open(one: Byline, other: Byline) -> Bool {
  reprints.in_same_cycle(one.published, other.published) and one.source != other.source
}

// Returns the first of its own outlet's articles that this one repeats.
fn Search.first_repeated(self, index: openings.Index) -> ArticleNumber? {
  if @wordings[@number].can_open() {
    return index.first_copy(
      @number,
      before: @number,
      is_eligible: earlier => may_repeat(@bylines[earlier], @bylines[@number]),
      counts: _ => true,
    )
  }

  // A body this short is fingerprinted together with its headline.
  @lookalikes.map(lookalike => lookalike.number).first_where(earlier => {
    may_repeat(@bylines[earlier], @bylines[@number])
      and not @wordings[earlier].can_open()
      and @fingerprints[earlier] == @fingerprints[@number]
  })
}

fn may_repeat(one: Byline, other: Byline) -> Bool {
  reprints.in_same_cycle(one.published, other.published) and one.source == other.source
}
