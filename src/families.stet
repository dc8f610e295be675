// Groups each original with its reprints, and tells which of those are fuller copies.
import ./ledger { ArticleNumber }
import ./lengths { Lengths, is_over_twice }

// How many words a body has. That's estimated for one whose wording wasn't kept.
pub data BodySize { words: Size, is_estimated: Bool = false }

// This is made for each batch. It takes the archive's lengths, and gives them back brought up to
// date.
pub type Families {
  pub readonly originals: List<ArticleNumber> = [],
  pub readonly sizes: List<BodySize> = [],
  fuller_copies: Map<ArticleNumber, List<ArticleNumber>> = Map(),
  lengths: Lengths,
}

// `originals` and `sizes` are those of the filed articles. The lengths don't say which reprints
// were the fuller copies, so each family is noted again from its original on, and ends with the
// length that it had.
pub fn Families.new(
  take lengths: Lengths,
  originals: [ArticleNumber],
  sizes: [BodySize],
) -> Families {
  var families = Families { lengths }
  for number, original in originals {
    if original != number {
      _ = families.note_reprint(sizes[number], original)
    } else if families.lengths.has(number) {
      families.note_original(sizes[number])
    } else {
      // It was filed before lengths were kept, so it gets none, and has no fuller copies.
      families.add(sizes[number], original)
    }
  }

  families
}

pub fn Families.into_lengths(take self) -> Lengths { take @lengths }

pub fn Families.note_original(edit self, size: BodySize) {
  number = @originals.size
  @lengths.note_original(number, size.words)
  @add(size, number)
}

// Returns true if it's a fuller copy. `copied` may be a reprint itself.
pub fn Families.note_reprint(edit self, size: BodySize, copied: ArticleNumber) -> Bool {
  original = @originals[copied]
  is_fuller = @lengths.note_reprint(original, size.words)
  if is_fuller {
    @fuller_copies.get_or_insert(original, []).push(@originals.size)
  }

  @add(size, original)
  is_fuller
}

fn Families.add(edit self, size: BodySize, original: ArticleNumber) {
  @originals.push(original)
  @sizes.push(size)
}

// Returns those of the text's original and its fuller copies that have over twice the text's words.
pub fn Families.full_texts(self, text: ArticleNumber) -> List<ArticleNumber> {
  original = @originals[text]
  var texts: List<ArticleNumber> = [original]
  if @fuller_copies.get(original) is some(fuller) { texts.extend(fuller) }
  texts.retain(other => is_over_twice(@sizes[other].words, @sizes[text].words))
  texts
}
