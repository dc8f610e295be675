// Decides which remembered story an article continues, and when two stories have become one.
import ./keywords { Keywords, WordNumber }
import ./ledger { StoryNumber }
import ./tally { Tally }

const quiet_limit = 72h
const fewest_shared_words = 3

// How alike two sets of keywords have to be.
const likeness_to_join = 0.25
const likeness_to_return = 0.35
const likeness_to_merge = 0.25

// What's remembered of a story. One that has been merged has no keywords, so nothing matches it.
pub data Topic { keywords: Keywords, last_seen: Moment }

pub fn has_faded(last_seen: Moment, now: Moment) -> Bool { now - last_seen > quiet_limit }

// A word's weight in a story whose keywords are scaled to a length of 1.
data Posting { story: StoryNumber, weight: F32 }

// The topics, indexed for one batch. Only the batch's words are in the index.
pub type Matcher {
  topics: List<Topic>,
  stories_with: Map<WordNumber, List<Posting>> = Map(),
  tally: Tally = Tally.new(),
}

pub fn Matcher.new(take topics: List<Topic>, batch: [Keywords]) -> Matcher {
  var matcher = Matcher { topics }
  for article in batch {
    for keyword in article.words { matcher.stories_with[keyword.word] = [] }
  }

  for story in 0..matcher.topics.size { matcher.index(story) }
  matcher
}

pub fn Matcher.into_topics(take self) -> List<Topic> { take @topics }

// Returns the stories that an article could continue, best first. In a tie, the older is better.
pub fn Matcher.matches(edit self, article: Keywords, seen: Moment) -> List<StoryNumber> {
  for keyword in article.words {
    postings = @stories_with.get(keyword.word) else panic("the article is one of the batch's")
    for posting in postings {
      @tally.add(posting.story, F64(keyword.weight) * F64(posting.weight))
    }
  }

  var scores = @tally.drain(fewest_shared_words)
  scores.retain(score => score.total >= likeness_needed(@topics[score.number], seen))
  scores.sort_by(score => -score.total)
  scores.map(score => score.number)
}

fn likeness_needed(topic: Topic, seen: Moment) -> F64 {
  if has_faded(topic.last_seen, seen) { likeness_to_return } else { likeness_to_join }
}

pub fn Matcher.has_faded(self, story: StoryNumber, seen: Moment) -> Bool {
  has_faded(@topics[story].last_seen, seen)
}

// Every story but `changed` is about the same things as before.
pub spec fn keeps_keywords(before: Matcher, after: Matcher, changed: StoryNumber?) -> Bool {
  after.topics.size == before.topics.size and every story in 0..before.topics.size {
    changed == story or identical(after.topics[story].keywords, before.topics[story].keywords)
  }
}

// Remembers the next story, which has only this article.
pub fn Matcher.start(edit self, article: Keywords, seen: Moment) {
  @topics.push(Topic { keywords: article, last_seen: seen })
  @index(@topics.size - 1)
}

pub fn Matcher.grow(edit self, story: StoryNumber, article: Keywords, seen: Moment) {
  @set_keywords(story, @topics[story].keywords.plus(article))
  @touch(story, seen)
}

// Keeps a story from fading, and leaves its keywords alone.
pub fn Matcher.touch(edit self, story: StoryNumber, seen: Moment) {
  @topics[story].last_seen = max(@topics[story].last_seen, seen)
}

pub fn Matcher.have_converged(self, one: StoryNumber, other: StoryNumber) -> Bool {
  @topics[one].keywords.likeness(@topics[other].keywords) >= likeness_to_merge
}

pub fn Matcher.merge(edit self, survivor: StoryNumber, absorbed: StoryNumber) {
  topic = @topics[absorbed]
  @set_keywords(absorbed, Keywords.empty())
  @grow(survivor, topic.keywords, topic.last_seen)
}

fn Matcher.set_keywords(edit self, story: StoryNumber, take keywords: Keywords) {
  for keyword in @topics[story].keywords.words {
    edit postings = @stories_with.get(keyword.word) else continue

    // The stories that are in the news were changed last, so they're near the end.
    at = postings.find_last_where(posting => posting.story == story) else panic("it was indexed")
    _ = postings.remove(at)
  }

  @topics[story].keywords = keywords
  @index(story)
}

fn Matcher.index(edit self, story: StoryNumber) {
  length = @topics[story].keywords.length()
  for keyword in @topics[story].keywords.words {
    edit postings = @stories_with.get(keyword.word) else continue
    postings.push(Posting { story, weight: F32(F64(keyword.weight) / length) })
  }
}
