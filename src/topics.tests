import ./keywords { Vocabulary }

const start = Moment.epoch()

// Each letter of a text stands for a word.
fn weighed(texts: [Str]) -> List<Keywords> {
  var vocabulary = Vocabulary.new()
  mentions = texts.map(text => vocabulary.learn([], text.char_list().map(c => "{c}")))
  mentions.map(each_one => vocabulary.weigh(each_one))
}

// Every article but the last starts a story.
fn matches_of_last(texts: [Str], after: Duration = 1h) -> List<StoryNumber> {
  articles = weighed(texts)
  var matcher = Matcher.new([], articles)
  for article in articles[..articles.size - 1] { matcher.start(article, start) }
  matcher.matches(articles[articles.size - 1], start + after)
}

test "an article matches the stories that it shares enough with, best first" {
  expect matches_of_last(["abcxyz", "mnopqr", "abcdeq", "abcdef"]) == [2, 0]
  expect matches_of_last(["abc", "abc", "abc"]) == [0, 1]
}

test "two shared words aren't enough, and nor are three among many" {
  expect matches_of_last(["abx", "aby"]).is_empty()
  expect matches_of_last(["abcdefghijklmnopq", "abcDEFGHIJKLMNOPQ"]).is_empty()
}

test "a story that has been quiet for over three days needs a closer match" {
  loose = ["abcdefghi", "abcDEFGHI"]
  expect matches_of_last(loose, after: 72h) == [0]
  expect matches_of_last(loose, after: 72h + 1s).is_empty()
  expect matches_of_last(["abcdefghijk", "abcdefGHIJK"], after: 9000h) == [0]
}

type Word = a | b | c | d | e | f | g | h | i | j | k | l
data Step { words: List<Word>, hours_later: u8, merges: Bool, by_hand: u8? }

// Returns none if they don't share three keywords.
fn plain_likeness(article: Keywords, story: Keywords) -> F64? {
  shared = article.words.count(mine => story.words.any(it => it.word == mine.word))
  if shared >= 3 { article.likeness(story) } else { none }
}

test "the index finds what comparing with every story finds" (steps: List<Step>) {
  texts = steps.map(step => step.words.map(word => word.name).join(""))
  articles = weighed(texts.map(text => text[..]))
  var matcher = Matcher.new([], articles), now = start

  // for each story, those that an editor has merged into it
  var remembered = List<List<Keywords>>()
  for at, article in articles {
    now += 1h * Int(steps[at].hours_later)
    found = matcher.matches(article, now)
    var likeness = Map<StoryNumber, F64>()
    for story, topic in matcher.topics {
      versions = remembered[story] + [topic.keywords]
      likeness[story] =
        versions.filter_map(keywords => plain_likeness(article, keywords)).max() else 0.0
      margin = likeness[story] - if now - topic.last_seen > 72h { 0.35 } else { 0.25 }

      // The two round differently, so either answer is right on the line itself.
      if margin.abs() > 0.00001 { expect found.has(story) == (margin > 0.0) }
    }

    for next in 1..found.size {
      expect likeness[found[next - 1]] > likeness[found[next]] - 0.00001
    }

    match found {
      [one, other, ..] if steps[at].merges => {
        matcher.merge(one, other)
        moved = replace(edit remembered[other], [])
        remembered[one].append(moved)
      }
      [best, ..] => matcher.grow(best, article, now)
      [] => {
        matcher.start(article, now)
        remembered.push([])
      }
    }

    // As if an editor had merged the story, between two batches.
    if steps[at].by_hand is some(which) {
      var topics = copy matcher.topics
      story = Int(which) % topics.size
      topics[story].snapshots.push(topics[story].keywords)
      remembered[story].push(topics[story].keywords)
      matcher = Matcher.new(topics, articles)
    }
  }
}
