// Finds a filed article by its outlet and its id.
part of archive

// Outlets number their own articles, so an id alone may not be unique.
fn key_of(article: Article) -> (Text, Text) { (article.source, article.id) }

fn source_of(outlet: Str, letters: Letters) -> Text {
  unicode.words(letters.normalize(outlet)).join(" ")
}

pub fn Archive.find(self, outlet: Str, id: Str) -> ArticleNumber? {
  spec key = (source_of(outlet, @letters), id)
  claim (result is none) == every entry in @ledger.entries { key_of(entry.article) != key }
  claim if result is some(at) {
    at < @ledger.entries.size and key_of(@ledger.entries[at].article) == key
  }

  source = source_of(outlet, @letters)
  @ledger.entries.find_where(entry => entry.article.id == id and entry.article.source == source)
}

// The same for many, by outlet and id, with one pass through the archive.
pub fn Archive.find_all(self, names: [(Text, Text)]) -> List<ArticleNumber?> {
  claim result.size == names.size
  claim every at, found in result {
    spec key = (source_of(names[at].0, @letters), names[at].1)
    match found {
      some(number) =>
        number < @ledger.entries.size and key_of(@ledger.entries[number].article) == key
      none => every entry in @ledger.entries { key_of(entry.article) != key }
    }
  }

  var numbers = Map<(Text, Text), ArticleNumber>()
  for number, entry in @ledger.entries { numbers[key_of(entry.article)] = number }
  names.map(((outlet, id)) => numbers.get((source_of(outlet, @letters), id)))
}
