fn article(source: Str) -> Article {
  published = Moment.epoch()
  Article {
    id: "1",
    outlet: source,
    source,
    headline: "خبر",
    published,
    seen: published,
    digest: 0,
  }
}

fn ledger_with_stories(count: Int) -> Ledger {
  var ledger = Ledger.new()
  for _ in 0..count { _ = ledger.start_story(article("a"), 0) }
  ledger
}

test "an identifier leads through several merges to the oldest story" {
  var ledger = ledger_with_stories(4)
  ledger.join_story(article("b"), 0, 3)
  expect ledger.merge(2, 3, 1) == 2
  expect ledger.merge(2, 0, 2) == 0

  expect ledger.stories.map(story => story.leads_to) == [0, 1, 0, 0]
  expect ledger.stories.map(story => story.merged_in) == [none, none, 2, 1]
  expect ledger.members() == [[0, 2, 3, 4], [1], [], []]
}

test "a merged story's identifier isn't given out again" {
  var ledger = ledger_with_stories(2)
  _ = ledger.merge(0, 1, 0)
  expect ledger.start_story(article("a"), 1) == 2
}

test "reprints add no source, but an outlet's own article does" {
  var ledger = ledger_with_stories(1)
  expect ledger.add_reprint(article("b"), 0, 0) == 0
  expect ledger.add_reprint(article("c"), 0, 1) == 0
  ledger.join_story(article("a"), 0, 0)
  expect ledger.entries.map(entry => entry.reprint_of) == [none, 0, 0, none]
  expect ledger.sources()[0].keys() == ["a"]

  ledger.join_story(article("b"), 0, 0)
  expect ledger.sources()[0].keys() == ["a", "b"]
}

test "a reprint follows its original into a merged story" {
  var ledger = ledger_with_stories(2)
  _ = ledger.merge(0, 1, 0)
  expect ledger.add_reprint(article("b"), 1, 1) == 0
  expect ledger.sources().map(sources => sources.size) == [1, 0]
}
