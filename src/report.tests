import ./ledger { Article }

fn article(source: Str, hour: Int = 0) -> Article {
  seen = Moment.epoch() + 1h * hour
  Article {
    id: "{hour}",
    outlet: source,
    source,
    headline: "by {source}",
    published: seen,
    seen,
    digest: 0,
  }
}

fn ids(summaries: [Summary]) -> List<Text> { summaries.map(summary => summary.story) }

// Run 0 starts S1 to S4. Run 1 merges S2 into S1, adds to S3, and starts S5 and S6.
fn two_runs() -> Ledger {
  var ledger = Ledger.new()
  for source in ["a", "b", "c", "d"] { _ = ledger.start_story(article(source), 0) }
  ledger.join_story(article("e"), 1, 1)
  _ = ledger.merge(0, 1, 1)
  _ = ledger.add_reprint(article("f"), 1, 2)
  _ = ledger.start_story(article("g"), 1)
  _ = ledger.start_story(article("h"), 1)
  ledger.join_story(article("i"), 1, 5)
  ledger
}

test "each changed story is new, growing or merged, and the best sourced comes first" {
  ledger = two_runs()
  changes = Overview.of(ledger).changes(1)
  expect ids(changes.new) == ["S6", "S5"]
    and ids(changes.growing) == ["S3"]
    and ids(changes.merged) == ["S1"]
  expect changes.merged[0].absorbed == [Absorbed { story: "S2", first_headline: "by b" }]
  expect changes.merged[0].items.map(item => item.headline) == ["by e"]
  expect changes.growing[0].articles == 2 and changes.growing[0].sources == 1
  expect changes.growing[0].items[0].reprint_of == Origin { outlet: "c", id: "0" }
}

test "a merge is only news to editors who knew both stories apart" {
  var ledger = two_runs()
  from_start = Overview.of(ledger).changes(0)
  expect ids(from_start.new) == ["S1", "S6", "S3", "S4", "S5"] and from_start.merged.is_empty()

  _ = ledger.merge(0, ledger.start_story(article("j"), 2), 2)
  latest = Overview.of(ledger).changes(2)
  expect ids(latest.growing) == ["S1"] and latest.new.is_empty() and latest.merged.is_empty()
}

test "a story has returned if it was quiet for over three days" {
  hour = each(72, 73)
  var ledger = two_runs()
  ledger.join_story(article("late"), 2, 3)
  ledger.join_story(article("j", hour), 2, 3)
  expect Overview.of(ledger).changes(2).growing[0].returned == (hour == 73)
}
