fn article(source: Str) -> Article {
  Article { id: "1", outlet: source, source, headline: "خبر", published: Moment.epoch(), digest: 0 }
}

fn ledger_with_stories(count: Int) -> Ledger {
  var ledger = Ledger.new()
  for _ in 0..count { _ = ledger.start_story(article("a"), 0) }
  ledger
}

test "an identifier leads through several merges to the oldest story" {
  var ledger = ledger_with_stories(4)
  ledger.join_story(article("b"), 0, 3)
  expect ledger.merge(2, 3, 1) == 2
  expect ledger.merge(2, 0, 2) == 0

  expect ledger.stories.map(story => story.leads_to) == [0, 1, 0, 0]
  expect ledger.stories.map(story => story.merged_in) == [none, none, 2, 1]
  expect ledger.members() == [[0, 2, 3, 4], [1], [], []]
}

test "a merged story's identifier isn't given out again" {
  var ledger = ledger_with_stories(2)
  _ = ledger.merge(0, 1, 0)
  expect ledger.start_story(article("a"), 1) == 2
}
