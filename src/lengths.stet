// Tells which reprints are fuller copies, which say much more than was known of their text.
import bytes { Bytes }
import ./ledger { ArticleNumber }

// For each original, the number of words in its latest fuller copy, or else in its own body. One
// that was filed before these were kept isn't here, and has no fuller copies.
pub type Lengths { words: Map<ArticleNumber, Size> = Map() }

pub Lengths is Bytes

pub fn Lengths.new() -> Lengths { Lengths {} }

pub fn Lengths.note_original(edit self, original: ArticleNumber, words: Size) {
  @words[original] = words
}

// Returns true if the reprint is a fuller copy.
pub fn Lengths.note_reprint(edit self, original: ArticleNumber, words: Size) -> Bool {
  edit known = @words.get(original) else return false
  if words <= 2 * known { return false }
  known = words
  true
}
