// Reduces text to the form in which it's compared. That form is never shown in place of a headline.
import bytes { Bytes }
import unicode

// The table of letter variants, which maps each variant to the letter that it's compared as.
pub type Letters {
  variants: Map<Char, Char>,
  applies_to_prefixes: Bool = false,  // false in an archive from before it did
}

pub Letters is Bytes

pub table Problem | message: Str {
  not_one_letter  | "expected single letters with spaces between them"
  no_variants     | "expected a letter and then its variants"
  listed_twice    | "a letter can only be listed once"
  never_compared  | "a capital or a presentation form is replaced before the table is used"
}

pub data BadLine { line_number: Int, problem: Problem }

const standard_table: [u8] = embed "letters.txt"

pub fn Letters.standard() -> Letters {
  Letters.parse(standard_table.utf8_lossy()) catch _ { panic("the standard table is valid") }
}

// Reads a table in the format of letters.txt. No letter may appear twice, which also rules out a
// chain of variants, so one lookup always gives the final letter.
pub fn Letters.parse(text: Str) -> Letters {
  var variants = Map<Char, Char>(), listed = Set<Char>()
  for index, line in text.lines() {
    line_number = index + 1
    var row = List<Char>()

    // An editor may have added direction marks, or a byte-order mark.
    for cell in without(line.cut('#').0, c => unicode.is_default_ignorable(c)).words() {
      letter = parse_letter(cell) catch problem { fail BadLine { line_number, problem } }
      if listed.has(letter) { fail BadLine { line_number, problem: :listed_twice } }
      listed.add(letter)
      row.push(letter)
    }

    if row.size == 1 { fail BadLine { line_number, problem: :no_variants } }
    for at in 1..row.size { variants[row[at]] = row[0] }
  }

  Letters { variants, applies_to_prefixes: true }
}

fn parse_letter(cell: Str) -> Char {
  [letter] = cell.char_list() else fail Problem.not_one_letter
  if not unicode.is_letter(letter) or is_decoration(letter) { fail Problem.not_one_letter }
  if unicode.fold_simple(unicode.nfkc(cell)) != cell { fail Problem.never_compared }
  letter
}

// Removes vowel marks, stretching and invisible characters, and unifies letter variants,
// presentation forms, digits and Latin case.
pub fn Letters.normalize(self, text: Str) -> Text { @unify_all(composed(text)) }

// An older archive's stems were made with the prefixes as they're written, and new ones have to
// match those.
pub fn Letters.normalize_prefix(self, prefix: Str) -> Text {
  if @applies_to_prefixes { @normalize(prefix) } else { prefix }
}

// Decorations go first, since NFKC turns the stand-alone forms of vowel marks into spaces.
fn composed(text: Str) -> Text { unicode.nfkc(undecorated(text)) }

fn undecorated(text: Str) -> Text {
  claim result.bytes == spelled(text.chars.remaining().filter(c => not is_decoration(c)))

  var kept = ""
  for c in text.chars {
    invariant kept.bytes + spelled(_rest.chars.remaining().filter(next => not is_decoration(next)))
      == spelled(text.chars.remaining().filter(next => not is_decoration(next)))

    if not is_decoration(c) { kept.push_char(c) }
  }

  kept
}

fn Letters.unify_all(self, text: Str) -> Text {
  claim result.bytes == text.chars.remaining().flat_map(c => @compared_as(c))

  var normal = ""
  for c in text.chars {
    invariant normal.bytes + _rest.chars.remaining().flat_map(next => @compared_as(next))
      == text.chars.remaining().flat_map(next => @compared_as(next))

    // These are the marks that NFKC took out of a ligature, or couldn't join to a letter.
    if unicode.category(c) is :nonspacing_mark { continue }
    normal.push_char(@unify(c))
  }

  normal
}

fn Letters.unify(self, c: Char) -> Char {
  if unicode.digit_value(c) is some(digit) { return Char(u8('0' + digit)) }
  folded = unicode.fold_char(c)
  @variants.get(folded) else folded
}

// The combining hamza and madda (U+0653 to U+0655) aren't here. They make another letter of the one
// before them, and the table decides what becomes of that.
fn is_decoration(c: Char) -> Bool {
  match c {
    '\u{640}' => true  // tatweel, the stretching character
    '\u{64b}'..='\u{652}' | '\u{656}'..='\u{65f}' | '\u{670}' => true  // vowel marks
    '\u{6e5}' | '\u{6e6}' => true  // the small vowel letters of Quranic text
    // the presentation forms of vowel marks
    '\u{fc5e}'..='\u{fc63}' | '\u{fcf2}'..='\u{fcf4}' | '\u{fe70}'..='\u{fe7f}' => true
    // Left in, a rarer mark would keep a letter from being joined to its hamza.
    '\u{600}'..='\u{652}' | '\u{656}'..='\u{6ff}' | '\u{870}'..='\u{8ff}'
      if unicode.category(c) is :nonspacing_mark => true
    else => unicode.is_default_ignorable(c)
  }
}

fn without(text: Str, is_unwanted: fn(Char) -> Bool) -> Text {
  var kept = ""
  for c in text.chars {
    if not is_unwanted(c) { kept.push_char(c) }
  }

  kept
}

spec fn spelled(text: [Char]) -> [u8] { text.flat_map(c => "{c}".bytes) }

spec fn Letters.compared_as(self, c: Char) -> [u8] {
  if unicode.category(c) is :nonspacing_mark { [] } else { "{@unify(c)}".bytes }
}

// The stretching character, the everyday vowel marks, and all else that Unicode calls a mark in its
// Arabic blocks, apart from the hamza and the madda that are part of a letter.
pub spec fn is_mark_or_stretch(c: Char) -> Bool {
  c is '\u{640}' | '\u{64b}'..='\u{652}' | '\u{670}'
    or (c is '\u{600}'..='\u{652}' | '\u{656}'..='\u{6ff}' | '\u{870}'..='\u{8ff}'
      and unicode.category(c) is :nonspacing_mark)
}

// Any number of those, anywhere in a text, make no difference, whatever the table.
pub proof fn marks_are_ignored(letters: Letters, one: Str, other: Str) {
  require one.chars.remaining().filter(c => not is_mark_or_stretch(c))
    == other.chars.remaining().filter(c => not is_mark_or_stretch(c))
  claim letters.normalize(one) == letters.normalize(other)

  marks_are_decorations(one.chars.remaining())

  // The same goes for the other text, so NFKC is given the same one for both.
  marks_are_decorations(other.chars.remaining())
}

proof fn marks_are_decorations(text: [Char]) {
  claim text.filter(c => not is_mark_or_stretch(c)).filter(c => not is_decoration(c))
    == text.filter(c => not is_decoration(c))
}

// The two are on one line of the table, and neither is a mark, a digit or a capital.
pub fn Letters.are_variants(self, one: Char, other: Char) -> Bool {
  is_plain(one)
    and is_plain(other)
    and (@variants.get(one) else one) == (@variants.get(other) else other)
}

fn is_plain(c: Char) -> Bool {
  unicode.category(c) is not :nonspacing_mark
    and unicode.digit_value(c) is none
    and unicode.fold_char(c) == c
}

// Nor does any choice of variants. This is about the letters that NFKC leaves, so it's only tested
// that variants join alike with a hamza or a madda that's typed after them.
pub proof fn variants_are_ignored(letters: Letters, one: Str, other: Str) {
  spec mine = composed(one).chars.remaining()
  spec theirs = composed(other).chars.remaining()

  require mine.size == theirs.size
  require every at, c in mine { c == theirs[at] or letters.are_variants(c, theirs[at]) }

  claim letters.normalize(one) == letters.normalize(other)

  prove every at, c in mine { letters.compared_as(c) == letters.compared_as(theirs[at]) }
}
