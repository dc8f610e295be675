// Carries out an editor's corrections, in the ledger and in the topics alike. Each is a run.
import ./keywords { Keywords }
import ./ledger { ArticleNumber, Ledger, StoryNumber }
import ./placing
import ./topics { Matcher, Topic }

// Merges the stories that the two identifiers lead to, unless they're already one. Each
// becomes a part of the successor, so that its follow-ups still find it.
pub fn merge(edit ledger: Ledger, edit topics: List<Topic>, one: StoryNumber, other: StoryNumber) {
  proved require placing.are_in_step(ledger, topics)
  claim placing.are_in_step(ledger, topics)
  claim ledger.has_united(old ledger, one, other)

  // The successor has each of the two stories as a part, just as it was, and all of their parts.
  claim if ledger != old ledger {
    spec older = (old topics)[min((old ledger).successor(one), (old ledger).successor(other))]
    spec newer = (old topics)[max((old ledger).successor(one), (old ledger).successor(other))]
    identical(
      topics[ledger.successor(one)].parts,
      older.parts + [older.keywords] + newer.parts + [newer.keywords],
    )
  }

  (mine, theirs) = (ledger.successor(one), ledger.successor(other))
  if mine == theirs { return }

  survivor = ledger.merge(mine, theirs, ledger.runs())
  topics[mine].parts.push(topics[mine].keywords)
  topics[theirs].parts.push(topics[theirs].keywords)
  var matcher = Matcher.new(replace(edit topics, []), [])
  matcher.merge(survivor, absorbed: max(mine, theirs))
  topics = matcher.into_topics()
}

// Returns the topic of a story that these articles have joined one by one. Each has its keywords at
// the same position. As in a batch, a reprint that has none only keeps the story from fading.
pub fn topic_of(ledger: Ledger, articles: [ArticleNumber], weights: [Keywords]) -> Topic {
  var keywords = Keywords.empty()
  for at, weighed in weights {
    is_original = ledger.entries[articles[at]].reprint_of is none
    if is_original or not weighed.words.is_empty() { keywords = keywords.plus(weighed) }
  }

  times = articles.map(article => ledger.entries[article].article.seen)
  Topic { keywords, last_seen: times.max() else panic("no story is empty") }
}
