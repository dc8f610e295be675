// Weighs an article's words by how rare they are, and measures how alike two sets of them are.
import bytes { Bytes }

pub type WordNumber = u32

const headline_emphasis = 3
const article_keywords = 60
const story_keywords = 100

// A story's weights are kept to those of about this many articles, so that it can follow the news.
const story_inertia = 4.0

// Rarity is judged as if the archive began with this many articles about other things. Otherwise
// the words of the only story in a small first batch would look common.
const assumed_articles = 100

// How often an article uses each stem.
pub type Mentions = Map<WordNumber, Int>

// Every stem that has been seen, and how many articles were counted for it.
pub type Vocabulary {
  numbers: Map<Text, WordNumber> = Map(),
  articles_with: List<Size> = [],
  articles: Size = 0,
}

pub Vocabulary is Bytes

pub fn Vocabulary.new() -> Vocabulary { Vocabulary {} }

// Counts one more article. An echo comes with its stems that are in recent headlines, and isn't
// counted for those, or a big event would make its own words look common. Nor does it add to the
// total, which would make everyday words in headlines look rare. Its other stems are still counted,
// since a new archive may have nothing else to learn everyday words from.
pub fn Vocabulary.learn(
  edit self,
  headline: [Text],
  body: [Text],
  echoed: Set<Text>? = none,
) -> Mentions {
  var mentions = Mentions()
  for stem in headline {
    mentions.get_or_insert(@number_of(stem), 0) += headline_emphasis
  }

  for stem in body { mentions.get_or_insert(@number_of(stem), 0) += 1 }
  for word, _ in mentions { @articles_with[word] += 1 }
  match echoed {
    some(stems) => for stem in stems { @articles_with[@numbers[stem]] -= 1 }
    none => @articles += 1
  }

  mentions
}

fn Vocabulary.number_of(edit self, stem: Str) -> WordNumber {
  if @numbers.get(stem) is some(number) { return number }

  number = u32(@articles_with.size)
  @numbers[stem] = number
  @articles_with.push(0)
  number
}

// This is TF-IDF. Repeating a word adds less and less to its weight.
pub fn Vocabulary.weigh(self, mentions: Mentions) -> Keywords {
  var weighted = List<Keyword>()
  for word, count in mentions {
    rarity = (F64(@articles + assumed_articles) / F64(@articles_with[word] + 2)).ln()

    // Echoes can take a word's count past the total, and then it says nothing.
    if rarity <= 0.0 { continue }
    weighted.push(Keyword { word, weight: F32((1.0 + F64(count).ln()) * rarity) })
  }

  heaviest(weighted, article_keywords).scaled_to(1.0)
}

// Weighs a headline that was learned earlier, by today's counts, and doesn't count it again.
pub fn Vocabulary.weigh_headline(self, headline: [Text]) -> Keywords {
  var mentions = Mentions()
  for stem in headline {
    if @numbers.get(stem) is some(word) { mentions.get_or_insert(word, 0) += headline_emphasis }
  }

  @weigh(mentions)
}

pub data Keyword { word: WordNumber, weight: F32 }

// What an article or a story is about, as a vector. Its words are in order of their numbers.
pub type Keywords { pub readonly words: List<Keyword> = [] }

pub Keywords is Bytes

pub fn Keywords.empty() -> Keywords { Keywords {} }

fn heaviest(take words: List<Keyword>, count: Size) -> Keywords {
  if words.size > count {
    words.sort_by(keyword => (-keyword.weight, keyword.word))
    words.truncate(count)
  }

  words.sort_by(keyword => keyword.word)
  Keywords { words }
}

pub fn Keywords.length(self) -> F64 {
  var squares = 0.0
  for keyword in @words { squares += F64(keyword.weight) * F64(keyword.weight) }
  squares.sqrt()
}

fn Keywords.scaled_to(take self, length: F64) -> Keywords {
  current = @length()
  for edit keyword in @words { keyword.weight = F32(F64(keyword.weight) * length / current) }
  self
}

// Returns the keywords of a story that has both.
pub fn Keywords.plus(self, other: Keywords) -> Keywords {
  var weights = Map.of(@words, keyword => (keyword.word, keyword.weight))
  for keyword in other.words { weights.get_or_insert(keyword.word, 0.0) += keyword.weight }
  sum = heaviest(weights.map((word, weight) => Keyword { word, weight }), story_keywords)
  if sum.length() > story_inertia { sum.scaled_to(story_inertia) } else { sum }
}

// Returns the cosine of the two, from 0 if they share no word to 1 if they're the same.
pub fn Keywords.likeness(self, other: Keywords) -> F64 {
  if @words.is_empty() or other.words.is_empty() { return 0.0 }

  weights = Map.of(@words, keyword => (keyword.word, keyword.weight))
  var product = 0.0
  for keyword in other.words {
    if weights.get(keyword.word) is some(weight) { product += F64(weight) * F64(keyword.weight) }
  }

  product / (@length() * other.length())
}
