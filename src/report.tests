import ./fixtures { article_by }

fn ids(summaries: [Summary]) -> List<Text> { summaries.map(summary => summary.story) }

// Run 0 starts S1 to S4. Run 1 merges S2 into S1, adds to S3, and starts S5 and S6.
fn two_runs() -> Ledger {
  var ledger = Ledger.new()
  for source in ["a", "b", "c", "d"] { _ = ledger.start_story(article_by(source), 0) }
  ledger.join_story(article_by("e"), 1, 1)
  _ = ledger.merge(0, 1, 1)
  _ = ledger.add_reprint(article_by("f"), 1, 2)
  _ = ledger.start_story(article_by("g"), 1)
  _ = ledger.start_story(article_by("h"), 1)
  ledger.join_story(article_by("i"), 1, 5)
  ledger
}

test "each changed story is new, growing or merged, and the best sourced comes first" {
  ledger = two_runs()
  changes = Overview.of(ledger).changes(1)
  expect ids(changes.new) == ["S6", "S5"]
    and ids(changes.growing) == ["S3"]
    and ids(changes.merged) == ["S1"]
  expect changes.merged[0].absorbed == [Absorbed { story: "S2", first_headline: "by b" }]
  expect changes.merged[0].items.map(item => item.headline) == ["by e"]
  expect changes.growing[0].articles == 2 and changes.growing[0].sources == 1
  expect changes.growing[0].items[0].reprint_of == Origin { outlet: "c", id: "0" }
}

test "a merge is only news to editors who knew both stories apart" {
  var ledger = two_runs()
  from_start = Overview.of(ledger).changes(0)
  expect ids(from_start.new) == ["S1", "S6", "S3", "S4", "S5"] and from_start.merged.is_empty()

  _ = ledger.merge(0, ledger.start_story(article_by("j"), 2), 2)
  latest = Overview.of(ledger).changes(2)
  expect ids(latest.growing) == ["S1"] and latest.new.is_empty() and latest.merged.is_empty()
}

test "a story has returned if it was quiet for over three days" {
  hour = each(72, 73)
  var ledger = two_runs()
  ledger.join_story(article_by("late"), 2, 3)
  ledger.join_story(article_by("j", hour), 2, 3)
  expect Overview.of(ledger).changes(2).growing[0].returned == (hour == 73)
}

fn moved_from(summary: Summary) -> List<Text?> { summary.items.map(item => item.moved_from) }

test "a moved article names the story that it last left, in reports that cover the move" {
  var ledger = two_runs()
  _ = ledger.move([1], 3)
  _ = ledger.move([1], none)
  ledger.join_story(article_by("j"), 4, 6)

  overview = Overview.of(ledger)
  both = overview.changes(2)
  expect ids(both.new) == ["S7"] and moved_from(both.new[0]) == ["S4", none]
  expect ids(both.shrunk) == ["S1", "S4"] and both.growing.is_empty()
  expect moved_from(overview.changes(4).growing[0]) == [none]
  expect overview.story(6).map(summary => moved_from(summary)) == [none, none]
}

test "a known story isn't new, even if all of its articles are recent" {
  var ledger = two_runs()
  ledger.join_story(article_by("j"), 2, 3)
  _ = ledger.move([3], 2)
  changes = Overview.of(ledger).changes(2)
  expect ids(changes.growing) == ["S3", "S4"]
    and changes.new.is_empty()
    and changes.shrunk.is_empty()
  expect changes.growing[1].first_headline == "by j"
}

type Outlet = a | b | c

// The gaps between these are on both sides of three days.
table Date     | hour: Int {
  start        | 0
  next         | 1
  at_the_limit | 72
  just_past    | 73
  later        | 146
}

// A story is started or joined, or is joined and then merged with another, or an editor corrects
// it. A number picks among the articles so far, and stands for that article or its story. An undo's
// picks among the moves.
type Act =
  | start
  | join(u8)
  | reprint(u8)
  | merge(u8, u8)
  | merge_by_hand(u8, u8)
  | move(u8, to: u8?)
  | undo(u8)

data Step { act: Act, outlet: Outlet, date: Date, begins_run: Bool }
type Steps = List<Step> where it.size <= 14

// Returns the ledger as it was before each run, and then as it is after the last.
fn history(steps: [Step]) -> List<Ledger> {
  var ledger = Ledger.new(), ledgers = List<Ledger>(), is_in_batch = false
  for step in steps {
    (filed, size) = (article_by(step.outlet.name, step.date.hour), ledger.entries.size)
    act = if size == 0 { Act.start } else { step.act }
    is_by_hand = act is :merge_by_hand(_, _) | :move(_, _) | :undo(_)
    run = ledger.runs() - if is_in_batch and not step.begins_run and not is_by_hand { 1 } else { 0 }
    before = copy ledger
    match act {
      :start => _ = ledger.start_story(filed, run)
      :join(which) => ledger.join_story(filed, run, ledger.story_of(Int(which) % size))
      :reprint(which) => _ = ledger.add_reprint(filed, run, Int(which) % size)
      :merge(one, other) | :merge_by_hand(one, other) => {
        (mine, theirs) = (ledger.story_of(Int(one) % size), ledger.story_of(Int(other) % size))
        if not is_by_hand { ledger.join_story(filed, run, mine) }
        if mine != theirs { _ = ledger.merge(mine, theirs, run) }
      }
      :move(which, to) => {
        target = to.map(other => ledger.story_of(Int(other) % size))
        _ = ledger.move([Int(which) % size], target) catch :empties_story { none }
      }
      :undo(which) => if not ledger.moves.is_empty() {
        undone = ledger.moves[Int(which) % ledger.moves.size].run
        _ = ledger.undo(undone) catch :not_a_move | :unites_parted { none }
      }
    }

    if ledger != before and run == ledgers.size { ledgers.push(before) }
    is_in_batch = not is_by_hand
  }

  ledgers + [ledger]
}

fn hour_of(article: Int, ledger: Ledger) -> Int {
  (ledger.entries[article].article.seen - Moment.epoch()).seconds() / 3600
}

fn articles_in(story: Str, ledger: Ledger) -> List<Int> {
  List.filled_by(ledger.entries.size, at => at).filter(at => "S{ledger.story_of(at) + 1}" == story)
}

fn is_ranked(summaries: [Summary]) -> Bool {
  summaries.map(summary => (-summary.sources, parse_identifier(summary.story) else 0)).is_sorted()
}

test "a story is listed as faded just when the news has moved on by over three days" (
  steps: Steps,
) {
  ledger = history(steps).last() else panic("there's always one")
  every_hour = List.filled_by(ledger.entries.size, at => hour_of(at, ledger))
  all = Overview.of(ledger).stories(true)
  expect is_ranked(all) and all.sum(summary => summary.articles) == ledger.entries.size
  expect Overview.of(ledger).stories(false) == all.filter(summary => not summary.faded)
  for summary in all {
    hours = articles_in(summary.story, ledger).map(at => hour_of(at, ledger))
    expect summary.faded == every_hour.any(newer => hours.all(hour => newer - hour > 72))
  }
}

// Returns each article that changed its story other than by a merge, and the story that it left. An
// undo that merges its stories has moved all of one's articles.
fn departures(ledgers: [Ledger]) -> List<(Int, StoryNumber)> {
  var found = List<(Int, StoryNumber)>()
  for run in 1..ledgers.size {
    (before, after) = (ledgers[run - 1], ledgers[run])
    for at in 0..before.entries.size {
      story = before.story_of(at)
      is_emptied = after.moves[before.moves.size..].any(move => {
        move.from == story and after.successor(move.to) == after.successor(story)
      })

      if is_emptied or after.story_of(at) != after.successor(story) { found.push((at, story)) }
    }
  }

  found
}

// The model keeps the ledger as it was when each run began, and compares those.
test "a report since any run is the difference from what editors knew then" (steps: Steps) {
  ledgers = history(steps)
  ledger = ledgers[ledgers.size - 1]
  for since, known in ledgers {
    changes = Overview.of(ledger).changes(since)
    expect changes.latest_run == ledgers.size - 1

    sections = [changes.new, changes.growing, changes.merged, changes.shrunk]
    expect sections.all(section => is_ranked(section))
    left = departures(ledgers[since..])
    last_left = Map.of_pairs(left)
    for story in 0..ledger.stories.size {
      name = identifier(story)
      members = articles_in(name, ledger)
      recent = members.filter(at => at >= known.entries.size or last_left.has(at))
      var parts = List<Text>()
      for number, was in known.stories {
        if was.leads_to == number and ledger.successor(number) == story {
          parts.push(identifier(number))
        }
      }

      belongs = [
        parts.is_empty() and not members.is_empty(),
        parts.size == 1 and not recent.is_empty(),
        parts.size > 1,
        parts.size == 1
          and recent.is_empty()
          and left.any(((_, from)) => ledger.successor(from) == story),
      ]
      for position, section in sections {
        expect ids(section).count(id => id == name) == if belongs[position] { 1 } else { 0 }
        summary = section.first_where(listed => listed.story == name) else continue
        expect summary.absorbed.map(other => other.story) == parts.filter(part => part != name)
        expect moved_from(summary)
          == recent.map(at => last_left.get(at).map(from => identifier(from)))

        before = members.filter(at => not recent.has(at)).map(at => hour_of(at, ledger))
        later = recent
          .map(at => hour_of(at, ledger))
          .filter(hour => before.all(known_hour => hour > known_hour))
        is_back = before.size > 0
          and later.size > 0
          and later.all(hour => before.all(known_hour => hour - known_hour > 72))
        expect summary.returned == is_back
      }
    }
  }
}
