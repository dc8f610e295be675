import ./ledger { Article }

fn article(source: Str, hour: Int = 0) -> Article {
  seen = Moment.epoch() + 1h * hour
  Article {
    id: "{hour}",
    outlet: source,
    source,
    headline: "by {source}",
    published: seen,
    seen,
    digest: 0,
  }
}

fn ids(summaries: [Summary]) -> List<Text> { summaries.map(summary => summary.story) }

// Run 0 starts S1 to S4. Run 1 merges S2 into S1, adds to S3, and starts S5 and S6.
fn two_runs() -> Ledger {
  var ledger = Ledger.new()
  for source in ["a", "b", "c", "d"] { _ = ledger.start_story(article(source), 0) }
  ledger.join_story(article("e"), 1, 1)
  _ = ledger.merge(0, 1, 1)
  _ = ledger.add_reprint(article("f"), 1, 2)
  _ = ledger.start_story(article("g"), 1)
  _ = ledger.start_story(article("h"), 1)
  ledger.join_story(article("i"), 1, 5)
  ledger
}

test "each changed story is new, growing or merged, and the best sourced comes first" {
  ledger = two_runs()
  changes = Overview.of(ledger).changes(1)
  expect ids(changes.new) == ["S6", "S5"]
    and ids(changes.growing) == ["S3"]
    and ids(changes.merged) == ["S1"]
  expect changes.merged[0].absorbed == [Absorbed { story: "S2", first_headline: "by b" }]
  expect changes.merged[0].items.map(item => item.headline) == ["by e"]
  expect changes.growing[0].articles == 2 and changes.growing[0].sources == 1
  expect changes.growing[0].items[0].reprint_of == Origin { outlet: "c", id: "0" }
}

test "a merge is only news to editors who knew both stories apart" {
  var ledger = two_runs()
  from_start = Overview.of(ledger).changes(0)
  expect ids(from_start.new) == ["S1", "S6", "S3", "S4", "S5"] and from_start.merged.is_empty()

  _ = ledger.merge(0, ledger.start_story(article("j"), 2), 2)
  latest = Overview.of(ledger).changes(2)
  expect ids(latest.growing) == ["S1"] and latest.new.is_empty() and latest.merged.is_empty()
}

test "a story has returned if it was quiet for over three days" {
  hour = each(72, 73)
  var ledger = two_runs()
  ledger.join_story(article("late"), 2, 3)
  ledger.join_story(article("j", hour), 2, 3)
  expect Overview.of(ledger).changes(2).growing[0].returned == (hour == 73)
}

type Outlet = a | b | c

// The gaps between these are on both sides of three days.
table Date     | hour: Int {
  start        | 0
  next         | 1
  at_the_limit | 72
  just_past    | 73
  later        | 146
}

// A story is started or joined, or is joined and then merged with another. A number picks among the
// articles so far, and stands for that article's story.
type Act = start | join(u8) | reprint(u8) | merge(u8, u8)
data Step { act: Act, outlet: Outlet, date: Date, begins_run: Bool }
type Steps = List<Step> where it.size <= 14

fn ledger_after(steps: [Step]) -> Ledger {
  var ledger = Ledger.new(), run = 0
  for at, step in steps {
    filed = article(step.outlet.name, step.date.hour)
    if at > 0 and step.begins_run { run += 1 }
    match if at == 0 { Act.start } else { step.act } {
      :start => _ = ledger.start_story(filed, run)
      :join(which) => ledger.join_story(filed, run, ledger.story_of(Int(which) % at))
      :reprint(which) => _ = ledger.add_reprint(filed, run, Int(which) % at)
      :merge(one, other) => {
        (mine, theirs) = (ledger.story_of(Int(one) % at), ledger.story_of(Int(other) % at))
        ledger.join_story(filed, run, mine)
        if mine != theirs { _ = ledger.merge(mine, theirs, run) }
      }
    }
  }

  ledger
}

// The hours of a story's articles.
fn hours_of(story: Str, steps: [Step], ledger: Ledger) -> List<Int> {
  var hours = List<Int>()
  for at, step in steps {
    if "S{ledger.story_of(at) + 1}" == story { hours.push(step.date.hour) }
  }

  hours
}

fn is_ranked(summaries: [Summary]) -> Bool {
  summaries.map(summary => (-summary.sources, parse_identifier(summary.story) else 0)).is_sorted()
}

test "a story is listed as faded just when the news has moved on by over three days" (
  steps: Steps,
) {
  ledger = ledger_after(steps)
  all = Overview.of(ledger).stories(true)
  expect is_ranked(all) and all.sum(summary => summary.articles) == steps.size
  expect Overview.of(ledger).stories(false) == all.filter(summary => not summary.faded)
  for summary in all {
    hours = hours_of(summary.story, steps, ledger)
    expect summary.faded == steps.any(step => hours.all(hour => step.date.hour - hour > 72))
  }
}

// The model keeps the ledger as it was when the runs began, and compares the two.
test "a report since any run is the difference from what editors knew then" (steps: Steps) {
  ledger = ledger_after(steps)
  for since in 0..=ledger.runs() {
    earlier = ledger.entries.count(entry => entry.run < since)
    known = ledger_after(steps[..earlier])
    changes = Overview.of(ledger).changes(since)
    expect changes.latest_run == ledger.runs()

    sections = [changes.new, changes.growing, changes.merged]
    expect sections.sum(section => section.sum(summary => summary.items.size))
      == steps.size - earlier
    for position, section in sections {
      expect is_ranked(section)
      for summary in section {
        var parts = List<Text>()
        for number, story in known.stories {
          if story.leads_to == number and identifier(ledger.successor(number)) == summary.story {
            parts.push(identifier(number))
          }
        }

        expect position == min(parts.size, 2)
        expect summary.absorbed.map(other => other.story)
          == parts.filter(part => part != summary.story)

        before = hours_of(summary.story, steps[..earlier], ledger)
        later = hours_of(summary.story, steps, ledger)
          .filter(hour => before.all(known_hour => hour > known_hour))
        is_back = before.size > 0
          and later.size > 0
          and later.all(hour => before.all(known_hour => hour - known_hour > 72))
        expect summary.returned == is_back
      }
    }
  }
}
