// Groups each original with its reprints, and tells which of those are a text's full texts.
import ./ledger { ArticleNumber }
import ./lengths { Lengths }

// This is worked out again for each batch, by noting the articles in order of filing.
pub type Families {
  pub readonly originals: List<ArticleNumber> = [],
  pub readonly words: List<Size> = [],  // in each body
  fuller_copies: Map<ArticleNumber, List<ArticleNumber>> = Map(),
  lengths: Lengths = Lengths.new(),
}

pub fn Families.new() -> Families { Families {} }

// One that was filed before lengths were kept has no fuller copies.
pub fn Families.note_original(edit self, words: Size, has_length: Bool = true) {
  if has_length { @lengths.note_original(@originals.size, words) }
  @originals.push(@originals.size)
  @words.push(words)
}

// `copied` may be a reprint itself.
pub fn Families.note_reprint(edit self, words: Size, copied: ArticleNumber) {
  original = @originals[copied]
  if @lengths.note_reprint(original, words) {
    @fuller_copies.get_or_insert(original, []).push(@originals.size)
  }

  @originals.push(original)
  @words.push(words)
}

// Returns those of the text's original and its fuller copies that have over twice the text's words.
pub fn Families.full_texts(self, text: ArticleNumber) -> List<ArticleNumber> {
  original = @originals[text]
  var texts: List<ArticleNumber> = [original]
  if @fuller_copies.get(original) is some(fuller) { texts.extend(fuller) }
  texts.retain(other => @words[other] > 2 * @words[text])
  texts
}
