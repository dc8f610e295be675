fn split_words(text: Str) -> List<Text> { text.words().map(word => copy word) }

fn Vocabulary.read(edit self, body: Str, headline: Str = "") -> Keywords {
  mentions = @learn(split_words(headline), split_words(body))
  @weigh(mentions)
}

fn is_near(value: F64, expected: F64) -> Bool { (value - expected).abs() < 0.0001 }

test "likeness runs from 0 to 1" {
  var vocabulary = Vocabulary.new()
  one = vocabulary.read("port ship fire")
  expect is_near(one.length(), 1.0) and is_near(one.likeness(one), 1.0)
  expect one.likeness(vocabulary.read("rain school")) == 0.0
  expect one.likeness(vocabulary.read("")) == 0.0
}

test "a shared rare word counts for more than a shared common one" {
  var vocabulary = Vocabulary.new()
  for _ in 0..500 { _ = vocabulary.read("dubai") }
  article = vocabulary.read("dubai tanker")
  expect article.likeness(vocabulary.read("tanker school")) > 0.6
  expect article.likeness(vocabulary.read("dubai rain")) < 0.01
}

test "a headline's word counts for more than the body's" {
  var vocabulary = Vocabulary.new()
  article = vocabulary.read("rain", headline: "fire")
  expect article.likeness(vocabulary.read("fire")) > 2.0 * article.likeness(vocabulary.read("rain"))
}

test "a headline that's weighed again has the weights of an article with no body" {
  var vocabulary = Vocabulary.new()
  _ = vocabulary.read("fire rain")
  weighed = vocabulary.read("", headline: "port fire port")
  expect vocabulary.weigh_headline(split_words("port fire port unknown")) == weighed
}

test "a long story still takes up new words" {
  var vocabulary = Vocabulary.new(), story = Keywords.empty()
  for day in 0..300 {
    story = story.plus(vocabulary.read("port ship fire day{day}"))
  }

  expect story.words.size == story_keywords

  for _ in 0..4 {
    story = story.plus(vocabulary.read("ship trial captain court"))
  }

  expect story.likeness(vocabulary.read("trial captain court")) > 0.5
}

test "echoes don't make their headlines' words common, or any word rare" {
  var vocabulary = Vocabulary.new()
  for _ in 0..50 { _ = vocabulary.read("dubai") }
  mentions = vocabulary.learn([], split_words("dubai storm school"))
  before = vocabulary.weigh(mentions)
  for _ in 0..500 {
    _ = vocabulary.learn(
      split_words("storm"),
      split_words("dubai said"),
      Set.of(split_words("dubai storm")),
    )
  }

  expect vocabulary.weigh(mentions) == before

  // They're counted for their other words, until those have no weight left.
  expect vocabulary.read("said").words.is_empty()
  expect vocabulary.read("said storm") == vocabulary.read("storm")
}
