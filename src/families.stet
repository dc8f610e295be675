// Groups each original with its reprints, and tells which of those are fuller copies.
import ./ledger { ArticleNumber }
import ./lengths { Lengths, is_over_twice }

// The families, for one batch. They hold the archive's lengths until it has been noted.
pub type Families {
  pub readonly originals: List<ArticleNumber> = [],
  pub readonly words: List<Size> = [],  // in each body
  fuller_copies: Map<ArticleNumber, List<ArticleNumber>> = Map(),
  lengths: Lengths,
}

// Each filed article has its original in `originals`, and its body's size in `words`. The lengths
// don't say which reprints were the fuller copies, so each family is noted again from its original
// on, which ends with the length that it had.
pub fn Families.new(take lengths: Lengths, originals: [ArticleNumber], words: [Size]) -> Families {
  var families = Families { lengths }
  for number, original in originals {
    if original != number {
      _ = families.note_reprint(words[number], original)
    } else if families.lengths.has(number) {
      families.note_original(words[number])
    } else {
      families.add(words[number], original)
    }
  }

  families
}

pub fn Families.into_lengths(take self) -> Lengths { take @lengths }

pub fn Families.note_original(edit self, words: Size) {
  number = @originals.size
  @lengths.note_original(number, words)
  @add(words, number)
}

// Returns true if it's a fuller copy. `copied` may be a reprint itself.
pub fn Families.note_reprint(edit self, words: Size, copied: ArticleNumber) -> Bool {
  original = @originals[copied]
  is_fuller = @lengths.note_reprint(original, words)
  if is_fuller {
    @fuller_copies.get_or_insert(original, []).push(@originals.size)
  }

  @add(words, original)
  is_fuller
}

fn Families.add(edit self, words: Size, original: ArticleNumber) {
  @originals.push(original)
  @words.push(words)
}

// Returns those of the text's original and its fuller copies that have over twice the text's words.
pub fn Families.full_texts(self, text: ArticleNumber) -> List<ArticleNumber> {
  original = @originals[text]
  var texts: List<ArticleNumber> = [original]
  if @fuller_copies.get(original) is some(fuller) { texts.extend(fuller) }
  texts.retain(other => is_over_twice(@words[other], @words[text]))
  texts
}
