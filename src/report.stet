// What editors are told about stories. It's written as JSON, or as text by src/layout.stet.
import json { Json }
import ./ledger { ArticleNumber, Ledger, RunNumber, StoryNumber }
import ./topics

// Where an article came from.
pub data Origin { outlet: Text, id: Text }

pub data Item { id: Text, outlet: Text, published: Moment, headline: Text, reprint_of: Origin? }

// A story that has been merged into another.
pub data Absorbed { story: Text, first_headline: Text }

// The counts are of the whole story, even where `items` and `absorbed` only have what's recent.
pub data Summary {
  story: Text,
  first_headline: Text,
  articles: Int,
  sources: Int,
  faded: Bool,
  returned: Bool = false,
  absorbed: List<Absorbed> = [],
  items: List<Item> = [],
}

// Each story that has changed is in one list, and those with the most sources come first.
pub data Changes {
  latest_run: Int,
  new: List<Summary> = [],
  growing: List<Summary> = [],
  merged: List<Summary> = [],
}

pub Summary is Json
pub Changes is Json

pub fn identifier(story: StoryNumber) -> Text { "S{story + 1}" }

pub proof fn identifier_reads_back(story: StoryNumber) {
  claim parse_identifier(identifier(story)) == story
}

pub fn parse_identifier(text: Str) -> StoryNumber? {
  number = try (try text.upper_ascii().strip_prefix("S")).parse_digits(10)
  StoryNumber.of(number - 1)
}

// A ledger with its articles and merges grouped by story.
pub type Overview {
  ledger: read Ledger,
  members: List<List<ArticleNumber>>,
  sources: List<Set<Text>>,
  absorbed: List<List<StoryNumber>>,
  // Stories fade by the news and not by the clock, so an old archive reads as it did.
  newest: Moment,
}
  claim @members.size == @ledger.stories.size
    and every story, members in @members { members == @ledger.articles_of(story) }
  claim @sources.size == @ledger.stories.size
    and every story, sources in @sources { are_sources(sources, @ledger, story) }
  claim @absorbed.size == @ledger.stories.size
    and every story, absorbed in @absorbed { absorbed == absorbed_by(@ledger, story) }

spec fn absorbed_by(ledger: Ledger, story: Int) -> [Int] {
  range_list(0, ledger.stories.size)
    .filter(other => other != story and ledger.stories[other].leads_to == story)
}

spec fn is_identifier(text: Text, story: Int) -> Bool { text == "S{story + 1}" }

spec fn is_first_headline(headline: Text, ledger: Ledger, story: Int) -> Bool {
  ledger.stories.get(story) is some(it)
    and headline == ledger.entries[it.first_article].article.headline
}

spec fn counts_sources(count: Int, ledger: Ledger, story: Int) -> Bool {
  any sources: Set<Text> {
    sources.size == count and are_sources(sources, ledger, story)
  }
}

spec fn are_sources(sources: Set<Text>, ledger: Ledger, story: Int) -> Bool {
  every source: Text { sources.has(source) == ledger.has_source(story, source) }
}

// The item has the article's own headline, and says whose reprint it is.
spec fn is_item_for(item: Item, ledger: Ledger, number: Int) -> Bool {
  entry = ledger.entries.get(number) else return false
  item.id == entry.article.id
    and item.outlet == entry.article.outlet
    and item.published == entry.article.published
    and item.headline == entry.article.headline
    and match entry.reprint_of {
      none => item.reprint_of is none
      some(original) => item.reprint_of is some(origin)
        and origin.outlet == ledger.entries[original].article.outlet
        and origin.id == ledger.entries[original].article.id
    }
}

// The summary has the story's identifier, first headline and counts, and lists just these absorbed
// stories and articles.
spec fn is_summary(
  summary: Summary,
  ledger: Ledger,
  story: Int,
  absorbed: [Int],
  articles: [Int],
) -> Bool {
  ledger.is_live(story)
    and is_identifier(summary.story, story)
    and is_first_headline(summary.first_headline, ledger, story)
    and summary.articles == ledger.articles_of(story).size
    and counts_sources(summary.sources, ledger, story)
    and summary.absorbed.size == absorbed.size
    and (every at, shown in summary.absorbed {
      is_identifier(shown.story, absorbed[at])
        and is_first_headline(shown.first_headline, ledger, absorbed[at])
    })
    and summary.items.size == articles.size
    and every at, item in summary.items { is_item_for(item, ledger, articles[at]) }
}

pub spec fn is_whole_story(summary: Summary, ledger: Ledger, story: Int) -> Bool {
  is_summary(summary, ledger, story, absorbed_by(ledger, story), ledger.articles_of(story))
}

pub fn Overview.of(ledger: Ledger) -> Overview {
  claim identical(result.ledger, ledger)

  var absorbed = List.filled(ledger.stories.size, List<StoryNumber>())
  for number, story in ledger.stories {
    invariant absorbed.size == ledger.stories.size and every survivor, so_far in absorbed {
      so_far == range_list(0, number)
        .filter(other => other != survivor and ledger.stories[other].leads_to == survivor)
    }

    if story.leads_to != number { absorbed[story.leads_to].push(number) }
  }

  newest = ledger.entries.map(entry => entry.article.seen).max() else Moment.epoch()
  Overview { ledger, members: ledger.members(), sources: ledger.sources(), absorbed, newest }
}

// Returns the whole of the story that an identifier leads to, or none if it was never given out.
pub fn Overview.story(self, number: StoryNumber) -> Summary? {
  claim (result is none) == (number >= @ledger.stories.size)
  claim if result is some(summary) {
    is_whole_story(summary, @ledger, @ledger.stories[number].leads_to)
  }

  if number >= @ledger.stories.size { return none }
  story = @ledger.successor(number)
  @summary(story, @absorbed[story], @members[story])
}

// Lists the stories without their articles, those with the most sources first.
pub fn Overview.stories(self, with_faded: Bool) -> List<Summary> {
  var summaries = List<Summary>()
  for story, members in @members {
    if members.is_empty() { continue }
    summary = @summary(story, @absorbed[story], [])
    if with_faded or not summary.faded { summaries.push(summary) }
  }

  rank(edit summaries)
  summaries
}

// Returns what has happened in run `since` and those after it.
pub fn Overview.changes(self, since: RunNumber) -> Changes {
  var changes = Changes { latest_run: @ledger.runs() }
  for story, members in @members {
    first_recent = members.partition_point(article => @ledger.entries[article].run < since)
    if first_recent == members.size { continue }

    // A story that began and was merged within these runs is one that the editors never saw.
    absorbed = @absorbed[story].filter(other => @was_live(other, since))
    summary = Summary {
      ..@summary(story, absorbed, members[first_recent..]),
      returned: @has_returned(members[..first_recent], members[first_recent..]),
    }

    if first_recent == 0 {
      changes.new.push(summary)
    } else if absorbed.is_empty() {
      changes.growing.push(summary)
    } else {
      changes.merged.push(summary)
    }
  }

  rank(edit changes.new)
  rank(edit changes.growing)
  rank(edit changes.merged)
  changes
}

// Returns true if the story had begun, and hadn't been merged, when that run started.
fn Overview.was_live(self, number: StoryNumber, run: RunNumber) -> Bool {
  story = @ledger.stories[number]
  @ledger.entries[story.first_article].run < run and (story.merged_in else run) >= run
}

fn Overview.has_returned(self, earlier: [ArticleNumber], recent: [ArticleNumber]) -> Bool {
  last_seen = @times(earlier).max() else return false
  next_seen = @times(recent).filter(seen => seen > last_seen).min() else return false
  topics.has_faded(last_seen, next_seen)
}

fn Overview.times(self, articles: [ArticleNumber]) -> List<Moment> {
  articles.map(article => @ledger.entries[article].article.seen)
}

fn rank(edit summaries: List<Summary>) { summaries.sort_by_int(summary => -summary.sources) }

fn Overview.summary(
  self,
  story: StoryNumber,
  absorbed: [StoryNumber],
  articles: [ArticleNumber],
) -> Summary {
  proved require @ledger.is_live(story)
  claim is_summary(result, @ledger, story, absorbed, articles)

  Summary {
    story: identifier(story),
    first_headline: @first_headline(story),
    articles: @members[story].size,
    sources: @sources[story].size,
    faded: @times(@members[story]).all(seen => topics.has_faded(seen, @newest)),
    absorbed: absorbed.map(other => Absorbed {
      story: identifier(other),
      first_headline: @first_headline(other),
    }),
    items: articles.map(article => @item(article)),
  }
}

fn Overview.first_headline(self, story: StoryNumber) -> Text {
  @ledger.entries[@ledger.stories[story].first_article].article.headline
}

fn Overview.item(self, number: ArticleNumber) -> Item {
  entry = @ledger.entries[number]
  Item {
    id: entry.article.id,
    outlet: entry.article.outlet,
    published: entry.article.published,
    headline: entry.article.headline,
    reprint_of: entry.reprint_of.map(original => @origin(original)),
  }
}

fn Overview.origin(self, number: ArticleNumber) -> Origin {
  article = @ledger.entries[number].article
  Origin { outlet: article.outlet, id: article.id }
}
