// What editors are told about stories. It's written as JSON, or as text by src/layout.stet.
import json { Json }
import ./ledger { ArticleNumber, Ledger, RunNumber, StoryNumber }
import ./topics

// Where an article came from.
pub data Origin { outlet: Text, id: Text }

pub data Item { id: Text, outlet: Text, published: Moment, headline: Text, reprint_of: Origin? }

// A story that has been merged into another.
pub data Absorbed { story: Text, first_headline: Text }

// The counts are of the whole story, even where `items` and `absorbed` only have what's recent.
pub data Summary {
  story: Text,
  first_headline: Text,
  articles: Int,
  sources: Int,
  faded: Bool,
  returned: Bool = false,
  absorbed: List<Absorbed> = [],
  items: List<Item> = [],
}

// Each story that has changed is in one list, and those with the most sources come first.
pub data Changes {
  latest_run: Int,
  new: List<Summary> = [],
  growing: List<Summary> = [],
  merged: List<Summary> = [],
}

pub Summary is Json
pub Changes is Json

pub fn identifier(story: StoryNumber) -> Text { "S{story + 1}" }

pub fn parse_identifier(text: Str) -> StoryNumber? {
  number = try (try text.upper_ascii().strip_prefix("S")).parse_digits(10)
  StoryNumber.of(number - 1)
}

// A ledger with its articles and merges grouped by story.
pub type Overview {
  ledger: read Ledger,
  members: List<List<ArticleNumber>>,
  sources: List<Set<Text>>,
  absorbed: List<List<StoryNumber>>,
  // Stories fade by the news and not by the clock, so an old archive reads as it did.
  newest: Moment,
}

pub fn Overview.of(ledger: Ledger) -> Overview {
  var absorbed = List.filled(ledger.stories.size, List<StoryNumber>())
  for number, story in ledger.stories {
    if story.leads_to != number { absorbed[story.leads_to].push(number) }
  }

  newest = ledger.entries.map(entry => entry.article.seen).max() else Moment.epoch()
  Overview { ledger, members: ledger.members(), sources: ledger.sources(), absorbed, newest }
}

// Returns the whole of the story that an identifier leads to, or none if it was never given out.
pub fn Overview.story(self, number: StoryNumber) -> Summary? {
  if number >= @ledger.stories.size { return none }
  story = @ledger.successor(number)
  @summary(story, @absorbed[story], @members[story])
}

// Lists the stories without their articles, those with the most sources first.
pub fn Overview.stories(self, with_faded: Bool) -> List<Summary> {
  var summaries = List<Summary>()
  for story, members in @members {
    if members.is_empty() { continue }
    summary = @summary(story, @absorbed[story], [])
    if with_faded or not summary.faded { summaries.push(summary) }
  }

  rank(edit summaries)
  summaries
}

// Returns what has happened in run `since` and those after it.
pub fn Overview.changes(self, since: RunNumber) -> Changes {
  var changes = Changes { latest_run: @ledger.runs() }
  for story, members in @members {
    first_recent = members.partition_point(article => @ledger.entries[article].run < since)
    if first_recent == members.size { continue }

    // A story that began and was merged within these runs is one that the editors never saw.
    absorbed = @absorbed[story].filter(other => @was_live(other, since))
    summary = Summary {
      ..@summary(story, absorbed, members[first_recent..]),
      returned: @has_returned(members[..first_recent], members[first_recent..]),
    }

    if first_recent == 0 {
      changes.new.push(summary)
    } else if absorbed.is_empty() {
      changes.growing.push(summary)
    } else {
      changes.merged.push(summary)
    }
  }

  rank(edit changes.new)
  rank(edit changes.growing)
  rank(edit changes.merged)
  changes
}

// Returns true if the story had begun, and hadn't been merged, when that run started.
fn Overview.was_live(self, number: StoryNumber, run: RunNumber) -> Bool {
  story = @ledger.stories[number]
  @ledger.entries[story.first_article].run < run and (story.merged_in else run) >= run
}

fn Overview.has_returned(self, earlier: [ArticleNumber], recent: [ArticleNumber]) -> Bool {
  last_seen = @times(earlier).max() else return false
  next_seen = @times(recent).filter(seen => seen > last_seen).min() else return false
  topics.has_faded(last_seen, next_seen)
}

fn Overview.times(self, articles: [ArticleNumber]) -> List<Moment> {
  articles.map(article => @ledger.entries[article].article.seen)
}

fn rank(edit summaries: List<Summary>) { summaries.sort_by_int(summary => -summary.sources) }

fn Overview.summary(
  self,
  story: StoryNumber,
  absorbed: [StoryNumber],
  articles: [ArticleNumber],
) -> Summary {
  Summary {
    story: identifier(story),
    first_headline: @first_headline(story),
    articles: @members[story].size,
    sources: @sources[story].size,
    faded: @times(@members[story]).all(seen => topics.has_faded(seen, @newest)),
    absorbed: absorbed.map(other => Absorbed {
      story: identifier(other),
      first_headline: @first_headline(other),
    }),
    items: articles.map(article => @item(article)),
  }
}

fn Overview.first_headline(self, story: StoryNumber) -> Text {
  @ledger.entries[@ledger.stories[story].first_article].article.headline
}

fn Overview.item(self, number: ArticleNumber) -> Item {
  entry = @ledger.entries[number]
  Item {
    id: entry.article.id,
    outlet: entry.article.outlet,
    published: entry.article.published,
    headline: entry.article.headline,
    reprint_of: entry.reprint_of.map(original => @origin(original)),
  }
}

fn Overview.origin(self, number: ArticleNumber) -> Origin {
  article = @ledger.entries[number].article
  Origin { outlet: article.outlet, id: article.id }
}
