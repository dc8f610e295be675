// Splits text into words, and finds the ones that say what it's about.
import unicode
import ./letters { Letters }

// Returns the normalized words of a text, in order.
pub fn split(letters: Letters, text: Str) -> List<Text> { of_normal(letters.normalize(text)) }

// The same, for a text that's normalized already.
pub fn of_normal(text: Str) -> List<Text> {
  var words = List<Text>()
  for word in unicode.split_where(text, c => not is_in_word(c)) {
    if not word.is_empty() { words.push(word) }
  }

  words
}

fn is_in_word(c: Char) -> Bool { unicode.is_letter(c) or c.is_digit() }

// Arabic joins articles, conjunctions, prepositions and endings to a word, so that the same word
// rarely has the same spelling twice. The lists are normalized by the same table as the text.
pub type Stemmer {
  stop_words: Set<Text>,
  conjunction: Text,
  prefixes: List<(Text, Int)>,
  suffixes: List<Text>,
}

const stop_word_list: [u8] = embed "stop_words.txt"
const suffix_list = "ها ان ات ون ين ية ة ه ي ا"

// Each prefix comes with the fewest letters that it may leave.
const prefixes: List<(Text, Int)> = [
  ("ال", 2),
  ("لل", 2),
  ("كال", 3),
  ("فال", 3),
  ("و", 3),
  ("ب", 3),
  ("ل", 3),
]

const shortest_stem = 3

pub fn Stemmer.new(letters: Letters) -> Stemmer {
  Stemmer {
    stop_words: Set.of(split(letters, stop_word_list.utf8_lossy())),
    conjunction: letters.normalize_prefix("و"),
    prefixes: prefixes.map(
      ((prefix, fewest_left)) => (letters.normalize_prefix(prefix), fewest_left)
    ),
    suffixes: split(letters, suffix_list),
  }
}

pub fn Stemmer.stems(self, words: [Text]) -> List<Text> {
  var stems = List<Text>()
  for word in words {
    if @stem(word) is some(stem) { stems.push(stem) }
  }

  stems
}

// Returns none for a word that says nothing about a topic.
fn Stemmer.stem(self, word: Str) -> Str? {
  if word.char_count() < 2 or @is_stop_word(word) { return none }

  // A word's own first letter may look like a prefix, as in وزير. Stripping until none is left
  // takes that letter too, so the word has one stem whatever was joined to it.
  var stem = word
  while @without_prefix(stem) is some(rest) { stem = rest }
  for suffix in @suffixes {
    if stem.strip_suffix(suffix) is some(rest) and has_letters(rest, shortest_stem) { stem = rest }
  }

  stem
}

fn Stemmer.is_stop_word(self, word: Str) -> Bool {
  @stop_words.has(word) or @stop_words.has(word.trim_prefix(@conjunction))
}

fn Stemmer.without_prefix(self, word: Str) -> Str? {
  for (prefix, fewest_left) in @prefixes {
    if word.strip_prefix(prefix) is some(rest) and has_letters(rest, fewest_left) { return rest }
  }

  none
}

// A letter has at most four bytes, so a long word is answered without reading it.
fn has_letters(word: Str, count: Int) -> Bool {
  word.size >= 4 * count or word.char_count() >= count
}
