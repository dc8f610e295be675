// Tells which reprints are fuller copies, which say much more than was known of their text.
import bytes { Bytes }
import ./ledger { ArticleNumber }

// For each original, the number of words in its latest fuller copy, or else in its own body. One
// that was filed before these were kept isn't here, and has no fuller copies.
pub type Lengths { words: Map<ArticleNumber, Size> = Map() }

pub Lengths is Bytes

// One body has to be this much longer than another to be its fuller copy or its full text.
pub fn is_over_twice(words: Size, other: Size) -> Bool { words > 2 * other }

pub fn Lengths.new() -> Lengths { Lengths {} }

pub fn Lengths.has(self, original: ArticleNumber) -> Bool { @words.has(original) }

// Returns the first original that has a length. They're noted in order of filing.
pub fn Lengths.first_original(self) -> ArticleNumber? {
  if @words.is_empty() { none } else { @words.key_at(0) }
}

pub fn Lengths.note_original(edit self, original: ArticleNumber, words: Size) {
  @words[original] = words
}

// Returns true if the reprint is a fuller copy.
pub fn Lengths.note_reprint(edit self, original: ArticleNumber, words: Size) -> Bool {
  claim result == ((old @words).get(original) is some(before) and words > 2 * before)

  // It's the one to beat if it's a fuller copy, and nothing else changes.
  claim every number: ArticleNumber {
    @words.get(number)
      == if result and number == original { words } else { (old @words).get(number) }
  }

  edit known = @words.get(original) else return false
  if not is_over_twice(words, known) { return false }
  known = words
  true
}
