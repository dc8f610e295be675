fn stems(text: Str) -> List<Text> {
  letters = Letters.standard()
  Stemmer.new(letters).stems(split(letters, text))
}

test "punctuation separates words, and marks don't" {
  expect split(Letters.standard(), "«دُبَيّ»، أبوظبي؟ COP٢٨") == ["دبي", "ابوظبي", "cop28"]
  expect split(Letters.standard(), " ـــ !! ").is_empty()
}

test "a word has one stem, whatever is joined to it" {
  family = each(
    "مطار المطار بالمطار للمطار والمطارات مطاراتها",
    "وزير الوزير ووزير للوزير وزيرة",
    "لبنان بلبنان ولبنان اللبناني اللبنانية",
    "دبي بدبي ودبي لدبي",
    "حج الحج للحج",
  )
  expect stems(family).size == family.words().count()
  expect Set.of(stems(family)).size == 1
}

test "different words keep different stems" {
  expect Set.of(stems("مطار أمطار قطار قطر مصر بحر حر")).size == 7
}

test "words that say nothing about a topic are left out" {
  expect stems("وقال إنّه في 5 من ذلك اليوم زلزال") == ["زلزال"]
}
