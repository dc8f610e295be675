// Carries out an editor's corrections, in the ledger and in the topics alike. Each is a run.
import ./ledger { Ledger, StoryNumber }
import ./placing
import ./topics { Matcher, Topic }

// Merges the stories that the two identifiers lead to, unless they're already one.
pub fn merge(edit ledger: Ledger, edit topics: List<Topic>, one: StoryNumber, other: StoryNumber) {
  proved require placing.are_in_step(ledger, topics)
  claim placing.are_in_step(ledger, topics)
  claim ledger.has_united(old ledger, one, other)

  (mine, theirs) = (ledger.successor(one), ledger.successor(other))
  if mine == theirs { return }

  survivor = ledger.merge(mine, theirs, ledger.runs())
  var matcher = Matcher.new(replace(edit topics, []), [])
  matcher.merge(survivor, absorbed: max(mine, theirs))
  topics = matcher.into_topics()
}
