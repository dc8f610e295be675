fn stems(text: Str) -> List<Text> {
  letters = Letters.standard()
  Stemmer.new(letters).stems(split(letters, text))
}

test "punctuation separates words, and marks don't" {
  expect split(Letters.standard(), "«دُبَيّ»، أبوظبي؟ COP٢٨") == ["دبي", "ابوظبي", "cop28"]
  expect split(Letters.standard(), " ـــ !! ").is_empty()
}

test "a word has one stem, whatever is joined to it" {
  family = each(
    "مطار المطار بالمطار للمطار والمطارات مطاراتها",
    "وزير الوزير ووزير للوزير وزيرة",
    "لبنان بلبنان ولبنان اللبناني اللبنانية",
    "دبي بدبي ودبي لدبي",
    "حج الحج للحج",
  )
  expect stems(family).size == family.words().count()
  expect Set.of(stems(family)).size == 1
}

test "different words keep different stems" {
  expect Set.of(stems("مطار أمطار قطار قطر مصر بحر حر")).size == 7
}

test "words that say nothing about a topic are left out" {
  expect stems("وقال إنّه في 5 من ذلك اليوم زلزال") == ["زلزال"]
}

const alphabet = "ابتثجحخدذرزسشصضطظعغفقكلمنهويةىأإآ"

// Each word has every prefix and ending in turn, and every single letter in their place.
fn inflections() -> Text {
  others = alphabet.char_list().map(c => "{c}")
  var text = ""
  for word in ["مطار", "وزير", "حج", "في", "قال"] {
    for before in prefixes.map(prefix => copy prefix.0) + others + ["", "وبال"] {
      for after in suffix_list.words().map(suffix => "{suffix}") + others + [""] {
        text.add("{before}{word}{after} ")
      }
    }
  }

  text
}

test "words have the same stems, whichever letter the table compares theirs as" {
  (plain, text) = (Letters.parse(""), inflections())
  expected = Stemmer.new(plain).stems(split(plain, text))
  for letter in alphabet.chars {
    renaming = Letters.parse("ڭ {letter}")
    expect Stemmer.new(renaming).stems(split(renaming, text))
      == expected.map(stem => renaming.normalize(stem))
  }
}
