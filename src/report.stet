// What editors are told about stories. It's written as JSON, or as text by src/layout.stet.
part report_rules

import json { Json }
import ./ledger { ArticleNumber, Ledger, RunNumber, StoryNumber }
import ./topics

// Where an article came from.
pub data Origin { outlet: Text, id: Text }

pub data Item {
  id: Text,
  outlet: Text,
  published: Moment,
  headline: Text,
  reprint_of: Origin?,
  moved_from: Text?,  // the story that it last left, if the report covers that move
}

// A story that has been merged into another.
pub data Absorbed { story: Text, first_headline: Text }

// The counts are of the whole story, even where `items` and `absorbed` only have what's recent.
pub data Summary {
  story: Text,
  first_headline: Text,
  articles: Int,
  sources: Int,
  faded: Bool,
  returned: Bool = false,
  absorbed: List<Absorbed> = [],
  items: List<Item> = [],
}

// Each story that has changed is in one list, and those with the most sources come first.
pub data Changes {
  latest_run: Int,
  new: List<Summary> = [],
  growing: List<Summary> = [],
  merged: List<Summary> = [],
  shrunk: List<Summary> = [],
}

type Section = new | growing | merged | shrunk

pub Summary is Json
pub Changes is Json

pub fn identifier(story: StoryNumber) -> Text { "S{story + 1}" }

pub proof fn identifier_reads_back(story: StoryNumber) {
  claim parse_identifier(identifier(story)) == story
}

pub fn parse_identifier(text: Str) -> StoryNumber? {
  number = try (try text.upper_ascii().strip_prefix("S")).parse_digits(10)
  StoryNumber.of(number - 1)
}

// A ledger with its articles and merges grouped by story.
pub type Overview {
  ledger: read Ledger,
  members: List<List<ArticleNumber>>,
  sources: List<Set<Text>>,
  absorbed: List<List<StoryNumber>>,
  losses: List<List<RunNumber>>,  // the runs in which articles were moved out
  // Stories fade by the news and not by the clock, so an old archive reads as it did.
  newest: Moment,
}
  claim @members.size == @ledger.stories.size
    and every story, members in @members { members == @ledger.articles_of(story) }
  claim @sources.size == @ledger.stories.size
    and every story, sources in @sources { are_sources(sources, @ledger, story) }
  claim @absorbed.size == @ledger.stories.size
    and every story, absorbed in @absorbed { absorbed == absorbed_by(@ledger, story) }
  claim are_losses(@losses, @ledger)

pub fn Overview.of(ledger: Ledger) -> Overview {
  claim identical(result.ledger, ledger)

  var absorbed = List.filled(ledger.stories.size, List<StoryNumber>())
  for number, story in ledger.stories {
    invariant absorbed.size == ledger.stories.size and every survivor, so_far in absorbed {
      so_far == range_list(0, number)
        .filter(other => other != survivor and ledger.stories[other].leads_to == survivor)
    }

    if story.leads_to != number { absorbed[story.leads_to].push(number) }
  }

  newest = ledger.entries.map(entry => entry.article.seen).max() else Moment.epoch()
  Overview {
    ledger,
    members: ledger.members(),
    sources: ledger.sources(),
    absorbed,
    losses: losses_in(ledger),
    newest,
  }
}

fn losses_in(ledger: Ledger) -> List<List<RunNumber>> {
  claim are_losses(result, ledger)

  var losses = List.filled(ledger.stories.size, List<RunNumber>())
  for move in ledger.moves { losses[ledger.successor(move.from)].push(move.run) }
  losses
}

// Returns the whole of the story that an identifier leads to, or none if it was never given out.
pub fn Overview.story(self, number: StoryNumber) -> Summary? {
  claim (result is none) == (number >= @ledger.stories.size)
  claim if result is some(summary) {
    is_whole_story(summary, @ledger, @ledger.stories[number].leads_to)
  }

  if number >= @ledger.stories.size { return none }
  story = @ledger.successor(number)
  @summary(story, @absorbed[story], @members[story], since: none)
}

// Lists the stories without their articles, those with the most sources first.
pub fn Overview.stories(self, with_faded: Bool) -> List<Summary> {
  // Only stories that haven't been absorbed are listed, each with its own counts and first
  // headline.
  claim every summary in result {
    any story in 0..@ledger.stories.size { is_listing(summary, @ledger, story) }
  }

  claim if with_faded {
    result.size == range_list(0, @ledger.stories.size).count(story => @ledger.is_live(story))
  }

  var summaries = List<Summary>()
  for story, members in @members {
    invariant every summary in summaries {
      any done in 0..story { is_listing(summary, @ledger, done) }
    }

    invariant if with_faded {
      summaries.size == range_list(0, story).count(done => @ledger.is_live(done))
    }

    prove if @ledger.is_live(story) { members.has(@ledger.stories[story].first_article) }
    if members.is_empty() { continue }
    prove @ledger.story_of(members[0]) == story
    summary = @summary(story, @absorbed[story], [], since: none)
    if with_faded or not summary.faded { summaries.push(summary) }
  }

  rank(edit summaries)
  summaries
}

// Returns what has happened in run `since` and those after it.
pub fn Overview.changes(self, since: RunNumber) -> Changes {
  // Each section has just the stories that belong there, with their counts and recent headlines.
  claim is_report_since(result, @ledger, since)

  // A story that has changed is in exactly one section, and no other story is in any.
  claim every story in 0..@ledger.stories.size {
    times_reported(result, story) == if has_changed(@ledger, story, since) { 1 } else { 0 }
  }

  var changes = Changes { latest_run: @ledger.runs() }
  for story in 0..@members.size {
    // The sections are right for all of the stories so far.
    invariant has_sections(changes, @ledger, since, story)

    spec before = changes
    news = @news(story, since)
    match take news {
      none => {}
      some((:new, summary)) => changes.new.push(summary)
      some((:growing, summary)) => changes.growing.push(summary)
      some((:merged, summary)) => changes.merged.push(summary)
      some((:shrunk, summary)) => changes.shrunk.push(summary)
    }

    proof section_grows(before.new, changes.new, :new, @ledger, since, story)
    proof section_grows(before.growing, changes.growing, :growing, @ledger, since, story)
    proof section_grows(before.merged, changes.merged, :merged, @ledger, since, story)
    proof section_grows(before.shrunk, changes.shrunk, :shrunk, @ledger, since, story)
  }

  spec unranked = changes
  rank(edit changes.new)
  rank(edit changes.growing)
  rank(edit changes.merged)
  rank(edit changes.shrunk)

  // Ranking keeps the stories in `new`.
  proof order_is_free(unranked.new, changes.new, :new, @ledger, since)

  // It keeps those in `growing`.
  proof order_is_free(unranked.growing, changes.growing, :growing, @ledger, since)

  // It keeps those in `merged`.
  proof order_is_free(unranked.merged, changes.merged, :merged, @ledger, since)

  // It keeps those in `shrunk`.
  proof order_is_free(unranked.shrunk, changes.shrunk, :shrunk, @ledger, since)
  prove every story in 0..@ledger.stories.size {
    has_changed(@ledger, story, since) == (section_of(@ledger, story, since) is not none)
  } by {
    changed_has_section(@ledger, story, since)
  }

  changes
}

// Returns none if the story hasn't changed.
fn Overview.news(self, story: StoryNumber, since: RunNumber) -> (Section, Summary)? {
  claim match result {
    none => section_of(@ledger, story, since) is none
    some((section, summary)) =>
      section_of(@ledger, story, since) == section and is_news(summary, @ledger, story, since)
  }

  if @ledger.successor(story) != story { return none }

  recent = @members[story].filter(article => @is_recent(article, since))
  prove recent == recent_articles(@ledger, story, since)

  // A story that began and was merged within these runs is one that the editors never saw.
  absorbed = @absorbed[story].filter(other => @was_live(other, since))
  prove absorbed == recently_absorbed(@ledger, story, since)
  section: Section = if @ledger.began_in(story) >= since {
    :new
  } else if not absorbed.is_empty() {
    :merged
  } else if not recent.is_empty() {
    :growing
  } else if @has_lost(story, since) {
    :shrunk
  } else {
    return none
  }

  earlier = @members[story].filter(article => not @is_recent(article, since))
  summary = Summary {
    ..@summary(story, absorbed, recent, since),
    returned: @has_returned(earlier, recent),
  }

  (section, summary)
}

// Returns true if the story had begun, and hadn't been merged, when that run started.
fn Overview.was_live(self, number: StoryNumber, run: RunNumber) -> Bool {
  claim result == was_apart(@ledger, number, run)

  story = @ledger.stories[number]
  @ledger.began_in(number) < run and (story.merged_in else run) >= run
}

// Returns true if the article was filed or moved in that run or a later one.
fn Overview.is_recent(self, article: ArticleNumber, since: RunNumber) -> Bool {
  claim result == is_recent(@ledger, article, since)

  @ledger.entries[article].run >= since or @moved_from(article, since) is not none
}

fn Overview.has_lost(self, story: StoryNumber, since: RunNumber) -> Bool {
  claim result == has_lost(@ledger, story, since)

  @losses[story].any(run => run >= since)
}

fn Overview.moved_from(self, article: ArticleNumber, since: RunNumber?) -> StoryNumber? {
  move = @ledger.moves[try @ledger.entries[article].last_move]
  if move.run >= try since { move.from } else { none }
}

fn Overview.has_returned(self, earlier: [ArticleNumber], recent: [ArticleNumber]) -> Bool {
  last_seen = @times(earlier).max() else return false
  next_seen = @times(recent).filter(seen => seen > last_seen).min() else return false
  topics.has_faded(last_seen, next_seen)
}

fn Overview.times(self, articles: [ArticleNumber]) -> List<Moment> {
  articles.map(article => @ledger.entries[article].article.seen)
}

fn rank(edit summaries: List<Summary>) {
  claim is_permutation(summaries, old summaries)

  summaries.sort_by_int(summary => -summary.sources)
}

fn Overview.summary(
  self,
  story: StoryNumber,
  absorbed: [StoryNumber],
  articles: [ArticleNumber],
  since: RunNumber?,
) -> Summary {
  proved require @ledger.is_live(story)
  claim is_summary(result, @ledger, story, absorbed, articles, since)

  Summary {
    story: identifier(story),
    first_headline: @first_headline(story),
    articles: @members[story].size,
    sources: @sources[story].size,
    faded: @times(@members[story]).all(seen => topics.has_faded(seen, @newest)),
    absorbed: absorbed.map(other => Absorbed {
      story: identifier(other),
      first_headline: @first_headline(other),
    }),
    items: articles.map(article => @item(article, since)),
  }
}

fn Overview.first_headline(self, story: StoryNumber) -> Text {
  @ledger.entries[@ledger.stories[story].first_article].article.headline
}

fn Overview.item(self, number: ArticleNumber, since: RunNumber?) -> Item {
  entry = @ledger.entries[number]
  Item {
    id: entry.article.id,
    outlet: entry.article.outlet,
    published: entry.article.published,
    headline: entry.article.headline,
    reprint_of: entry.reprint_of.map(original => @origin(original)),
    moved_from: @moved_from(number, since).map(story => identifier(story)),
  }
}

fn Overview.origin(self, number: ArticleNumber) -> Origin {
  article = @ledger.entries[number].article
  Origin { outlet: article.outlet, id: article.id }
}
