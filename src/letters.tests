fn normal(text: Str) -> Text { Letters.standard().normalize(text) }

test "vowel marks and stretching are removed" {
  expect normal("مُحَمَّدٌ") == "محمد"
  expect normal("عـــاجـــل") == "عاجل"
  expect normal("هٰذا") == "هذا"
  expect normal("\u{200f}دب\u{200d}ي") == "دبي"
}

test "letter variants are unified" {
  expect normal("أحمد إلى آسيا") == "احمد الي اسيا"
  expect normal("مسؤولة الطوارئ") == "مسووله الطواري"
  expect normal("کویت") == "كويت"
  expect normal("ا\u{654}حمد") == "احمد"
}

test "presentation forms, digits and Latin case are unified" {
  expect normal("ﺍﻹﻣﺎﺭﺍﺕ") == "الامارات"
  expect normal("٢٠٢٧ ۲۰۲۷ OPEC") == "2027 2027 opec"
}

test "another table replaces the standard one" {
  letters = Letters.parse("\u{feff}# alef only\r\n\r\nا \u{200f}إ  # and nothing else\r\n")
  expect letters.normalize("إمارة أَبوظبي") == "امارة أبوظبي"
  expect letters.normalize("ا\u{654}") == "أ"
}

test "a Quranic sukun is ignored like the everyday one, by a table that keeps ئ" {
  letters = Letters.parse("ا أ إ آ")
  sukun = each("", "\u{652}", "\u{6e1}")
  expect letters.normalize("شي{sukun}\u{640}\u{654}ا") == "شئا"
}

test "a table that could be misread is refused" {
  expect Letters.parse("ا أإ") fails BadLine { line_number: 1, problem: :not_one_letter }
  expect Letters.parse("ا ـ") fails BadLine { line_number: 1, problem: :not_one_letter }
  expect Letters.parse("\nا") fails BadLine { line_number: 2, problem: :no_variants }
  expect Letters.parse("ا أ\nأ إ") fails BadLine { line_number: 2, problem: :listed_twice }
  expect Letters.parse("ا ﺃ") fails BadLine { line_number: 1, problem: :never_compared }
}

test "a vowel mark or stretching changes nothing, wherever it is" (before: Text, after: Text) {
  plain = normal("{before}س{after}")
  for mark in "\u{640}\u{64b}\u{64c}\u{64d}\u{64e}\u{64f}\u{650}\u{651}\u{652}\u{670}\u{fe70}".chars {
    expect normal("{before}{mark}س{mark}{after}") == plain
  }
}

fn arabic_characters() -> List<Char> {
  var characters = List<Char>()
  for (first, last) in [(0x600, 0x6ff), (0x750, 0x77f), (0x870, 0x8ff), (0xfb50, 0xfeff)] {
    for code in first..=last {
      characters.push(Char.of(u32(code)) else panic("it's not a surrogate"))
    }
  }

  characters
}

test "every Arabic character is normalized in one pass" {
  letters = Letters.standard()
  for c in arabic_characters() {
    once = letters.normalize("ب{c}ت")
    expect letters.normalize(once) == once
  }
}

// A madda or a hamza may be typed after its letter, which joins some pairs into a third letter.
const joiners: List<Text> = ["", "\u{653}", "\u{654}", "\u{655}"]

test "a variant is compared as its letter, even with a hamza or a madda typed after it" {
  letters = Letters.standard()
  for variant, letter in letters.variants {
    expect letters.are_variants(variant, letter)
    for joiner in joiners {
      expect letters.normalize("ب{variant}{joiner}ت") == letters.normalize("ب{letter}{joiner}ت")
    }
  }
}

test "no Arabic mark changes a letter, even if it comes before the letter's hamza" {
  all = arabic_characters().filter(c => unicode.category(c) is :nonspacing_mark)

  // The standard table would hide a lost hamza, and an empty one hides nothing. The marks from
  // U+FE20 only lie between two Arabic blocks, and are Latin and Cyrillic.
  (letters, marks) = each(
    (Letters.standard(), all),
    (Letters.parse(""), all.filter(c => not joiners.has("{c}") and c < '\u{fe20}')),
  )
  for letter in "اويىهةەہےبل".chars {
    for joiner in joiners {
      plain = letters.normalize("{letter}{joiner}")
      for mark in marks { expect letters.normalize("{letter}{mark}{joiner}") == plain }
    }
  }
}
