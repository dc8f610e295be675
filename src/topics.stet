// Decides which remembered story an article continues, and when two stories have become one.
import bytes { Bytes }
import ./keywords { Keyword, Keywords, WordNumber }
import ./ledger { StoryNumber }
import ./tally { Score, Tally }

const quiet_limit = 72h
const fewest_shared_words = 3

// How alike two sets of keywords have to be.
const likeness_to_join = 0.25
const likeness_to_return = 0.35
const likeness_to_merge = 0.25

// What's remembered of a story. `snapshots` has the keywords of both stories of each merge that an
// editor made, as they were then, since a small story's words are lost among a large one's.
pub data Topic { keywords: Keywords, last_seen: Moment, snapshots: List<Keywords> = [] }

// Archives have the field under its earlier name.
pub Topic is Bytes { snapshots as "parts" }

// A story that has been absorbed is left like this, so nothing matches it.
pub spec fn Topic.is_blank(self) -> Bool { @keywords.words.is_empty() and @snapshots.is_empty() }

pub fn Topic.empty() -> Topic {
  Topic { keywords: Keywords.empty(), last_seen: Moment.epoch() }
}

pub fn has_faded(last_seen: Moment, now: Moment) -> Bool { now - last_seen > quiet_limit }

// A word's weight among keywords that are scaled to a length of 1. `number` is a story's in the
// index of stories, and a snapshot's in the index of snapshots.
data Posting { number: Size, weight: F32 }

type Index = Map<WordNumber, List<Posting>>

// The topics, indexed for one batch. Only the batch's words are in the index.
pub type Matcher {
  pub readonly topics: List<Topic>,
  stories_with: Index,
  snapshots_with: Index,
  owners: List<StoryNumber>,  // the story of each snapshot, by the snapshot's number
  tally: Tally = Tally.new(),
}
  // The index lists a story under its own keywords, and under no others.
  claim is_index_of(@stories_with, @topics)
  claim every story in @owners {
    story < @topics.size and not @topics[story].snapshots.is_empty()
  }
  // Nothing is left over from the last search.
  claim @tally.met.is_empty()

spec fn is_index_of(index: Index, topics: [Topic]) -> Bool {
  every word, postings in index {
    every story: StoryNumber {
      times_listed(postings, story)
        == if story < topics.size { times_used(topics[story].keywords.words, word) } else { 0 }
    }
  }
}

spec fn times_listed(postings: [Posting], number: Int) -> Int {
  postings.count(posting => posting.number == number)
}

spec fn times_used(keywords: [Keyword], word: WordNumber) -> Int {
  keywords.count(keyword => keyword.word == word)
}

pub fn Matcher.new(take topics: List<Topic>, batch: [Keywords]) -> Matcher {
  claim identical(result.topics, old topics)

  var stories_with = Index()
  for article in batch {
    for keyword in article.words { stories_with[keyword.word] = [] }
  }

  var snapshots_with = copy stories_with, owners = List<StoryNumber>()
  for story, topic in topics {
    add_postings(edit stories_with, story, topic.keywords)
    for snapshot in topic.snapshots {
      add_postings(edit snapshots_with, owners.size, snapshot)
      owners.push(story)
    }
  }

  Matcher { topics, stories_with, snapshots_with, owners }
}

pub fn Matcher.into_topics(take self) -> List<Topic> { take @topics }

// Returns the stories that an article could continue, best first. In a tie, the older is better. A
// story's likeness is the best of its own and its snapshots'.
pub fn Matcher.matches(edit self, article: Keywords, seen: Moment) -> List<StoryNumber> {
  claim identical(@topics, old @topics)

  // A blank story is never matched, and none is matched twice.
  claim every story in result { story < @topics.size and not @topics[story].is_blank() }
  claim result.all_distinct(story => story)

  var scores = likenesses(article, @stories_with, edit @tally)
  prove every score in scores {
    score.number < @topics.size and not @topics[score.number].keywords.words.is_empty()
  }

  for score in likenesses(article, @snapshots_with, edit @tally) {
    scores.push(Score { ..score, number: @owners[score.number] })
  }

  scores.retain(score => score.total >= likeness_needed(@topics[score.number], seen))
  scores.sort_by(score => (-score.total, score.number))
  Set.of(scores.map(score => score.number)).keys()
}

// Returns the article's likeness to all in the index that share enough keywords with it.
fn likenesses(article: Keywords, index: Index, edit tally: Tally) -> List<Score> {
  proved require tally.met.is_empty()
  claim tally.met.is_empty()
  claim every score in result { is_listed(score.number, index) }

  for keyword in article.words {
    invariant every number in tally.met { is_listed(number, index) }

    postings = index.get(keyword.word) else panic("the article is one of the batch's")
    for posting in postings {
      tally.add(posting.number, F64(keyword.weight) * F64(posting.weight))
    }
  }

  tally.drain(fewest_shared_words)
}

spec fn is_listed(number: Int, index: Index) -> Bool {
  any _, postings in index { times_listed(postings, number) > 0 }
}

fn likeness_needed(topic: Topic, seen: Moment) -> F64 {
  if has_faded(topic.last_seen, seen) { likeness_to_return } else { likeness_to_join }
}

pub fn Matcher.has_faded(self, story: StoryNumber, seen: Moment) -> Bool {
  has_faded(@topics[story].last_seen, seen)
}

// Every story but `changed` is about the same things as before.
pub spec fn keeps_keywords(before: Matcher, after: Matcher, changed: StoryNumber?) -> Bool {
  after.topics.size == before.topics.size and every story in 0..before.topics.size {
    identical(after.topics[story].snapshots, before.topics[story].snapshots)
      and (changed == story
        or identical(after.topics[story].keywords, before.topics[story].keywords))
  }
}

// Remembers the next story, which has only this article.
pub fn Matcher.start(edit self, article: Keywords, seen: Moment) {
  add_postings(edit @stories_with, @topics.size, article)
  @topics.push(Topic { keywords: article, last_seen: seen })
}

pub fn Matcher.grow(edit self, story: StoryNumber, article: Keywords, seen: Moment) {
  @set_keywords(story, @topics[story].keywords.plus(article))
  @touch(story, seen)
}

// Keeps a story from fading, and leaves its keywords alone.
pub fn Matcher.touch(edit self, story: StoryNumber, seen: Moment) {
  @topics[story].last_seen = max(@topics[story].last_seen, seen)
}

pub fn Matcher.have_converged(self, one: StoryNumber, other: StoryNumber) -> Bool {
  @topics[one].keywords.likeness(@topics[other].keywords) >= likeness_to_merge
}

pub fn Matcher.merge(edit self, survivor: StoryNumber, absorbed: StoryNumber) {
  claim @topics.size == (old @topics).size
  claim if survivor != absorbed { @topics[absorbed].is_blank() }

  // The survivor is still matched by the snapshots of both.
  claim if survivor != absorbed {
    identical(
      @topics[survivor].snapshots,
      (old @topics)[survivor].snapshots + (old @topics)[absorbed].snapshots,
    )
  }

  claim every story in 0..@topics.size {
    story == survivor or story == absorbed or identical(@topics[story], (old @topics)[story])
  }

  snapshots = replace(edit @topics[absorbed].snapshots, [])
  @topics[survivor].snapshots.append(snapshots)
  for edit owner in @owners {
    if owner == absorbed { owner = survivor }
  }

  topic = @topics[absorbed]
  @set_keywords(absorbed, Keywords.empty())
  @grow(survivor, topic.keywords, topic.last_seen)
}

// Merges the story with each of the others. As in the ledger, the oldest survives.
pub fn Matcher.merge_all(edit self, story: StoryNumber, others: [StoryNumber]) {
  proved require ledger.are_apart(story, others)
  claim has_merged(old @topics, @topics, story, others)

  var survivor = story
  for at, other in others {
    invariant survivor == ledger.oldest(story, others[..at])

    @merge(min(survivor, other), absorbed: max(survivor, other))
    survivor = min(survivor, other)
  }
}

// All of the stories but the oldest are left blank, and no other story changes.
pub spec fn has_merged(before: [Topic], after: [Topic], story: Int, others: [StoryNumber]) -> Bool {
  after.size == before.size and every number, topic in after {
    if number == story or others.has(number) {
      number == ledger.oldest(story, others) or topic.is_blank()
    } else {
      identical(topic, before[number])
    }
  }
}

fn Matcher.set_keywords(edit self, story: StoryNumber, take keywords: Keywords) {
  remove_postings(edit @stories_with, story, @topics[story].keywords)
  add_postings(edit @stories_with, story, keywords)
  @topics[story].keywords = keywords
}

// Only `number` is listed any differently: `change` more times for each of these keywords.
spec fn has_relisted(
  before: Index,
  after: Index,
  number: Int,
  keywords: [Keyword],
  change: Int,
) -> Bool {
  every word, postings in after {
    before.has(word) and every other: Size {
      times_listed(postings, other)
        == times_listed(before[word], other)
          + if other == number { change * times_used(keywords, word) } else { 0 }
    }
  }
}

fn add_postings(edit index: Index, number: Size, keywords: Keywords) {
  claim has_relisted(old index, index, number, keywords.words, 1)

  length = keywords.length()
  for at, keyword in keywords.words {
    invariant has_relisted(old index, index, number, keywords.words[..at], 1)

    edit postings = index.get(keyword.word) else continue
    postings.push(Posting { number, weight: F32(F64(keyword.weight) / length) })
  }
}

fn remove_postings(edit index: Index, story: StoryNumber, keywords: Keywords) {
  claim has_relisted(old index, index, story, keywords.words, -1)

  for at, keyword in keywords.words {
    invariant has_relisted(old index, index, story, keywords.words[..at], -1)

    edit postings = index.get(keyword.word) else continue

    // The stories that are in the news were changed last, so they're near the end.
    last = postings.find_last_where(posting => posting.number == story) else panic("it was indexed")
    _ = postings.remove(last)
  }
}
