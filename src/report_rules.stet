// What a report has to say about a ledger, for the claims in src/report.stet. None of it is built.
part of report

spec fn absorbed_by(ledger: Ledger, story: Int) -> [Int] {
  claim every at, other in ledger.stories {
    if at != story and other.leads_to == story { result.has(at) }
  }

  prove every at in 0..ledger.stories.size { range_list(0, ledger.stories.size)[at] == at }

  range_list(0, ledger.stories.size)
    .filter(other => other != story and ledger.stories[other].leads_to == story)
}

spec fn are_losses(losses: [List<RunNumber>], ledger: Ledger) -> Bool {
  losses.size == ledger.stories.size and every story, runs in losses {
    every run: RunNumber {
      runs.has(run) == any move in ledger.moves {
        move.run == run and ledger.stories[move.from].leads_to == story
      }
    }
  }
}

spec fn is_identifier(text: Text, story: Int) -> Bool { text == "S{story + 1}" }

spec fn is_first_headline(headline: Text, ledger: Ledger, story: Int) -> Bool {
  ledger.stories.get(story) is some(it)
    and headline == ledger.entries[it.first_article].article.headline
}

spec fn counts_sources(count: Int, ledger: Ledger, story: Int) -> Bool {
  any sources: Set<Text> {
    sources.size == count and are_sources(sources, ledger, story)
  }
}

spec fn are_sources(sources: Set<Text>, ledger: Ledger, story: Int) -> Bool {
  every source: Text { sources.has(source) == ledger.has_source(story, source) }
}

// The item has the article's own headline, and says whose reprint it is. In a report that covers
// its last move, it names the story that it left.
spec fn is_item_for(item: Item, ledger: Ledger, number: Int, since: Int?) -> Bool {
  entry = ledger.entries.get(number) else return false
  item.id == entry.article.id
    and item.outlet == entry.article.outlet
    and item.published == entry.article.published
    and item.headline == entry.article.headline
    and match entry.reprint_of {
      none => item.reprint_of is none
      some(original) => item.reprint_of is some(origin)
        and origin.outlet == ledger.entries[original].article.outlet
        and origin.id == ledger.entries[original].article.id
    }
    and if since is some(run) and entry.last_move is some(move) and ledger.moves[move].run >= run {
      item.moved_from is some(left) and is_identifier(left, ledger.moves[move].from)
    } else {
      item.moved_from is none
    }
}

// The summary has the story's identifier, first headline and counts, and lists just these absorbed
// stories and articles.
spec fn is_summary(
  summary: Summary,
  ledger: Ledger,
  story: Int,
  absorbed: [Int],
  articles: [Int],
  since: Int?,
) -> Bool {
  ledger.is_live(story)
    and is_identifier(summary.story, story)
    and is_first_headline(summary.first_headline, ledger, story)
    and summary.articles == ledger.articles_of(story).size
    and counts_sources(summary.sources, ledger, story)
    and summary.absorbed.size == absorbed.size
    and (every at, shown in summary.absorbed {
      is_identifier(shown.story, absorbed[at])
        and is_first_headline(shown.first_headline, ledger, absorbed[at])
    })
    and summary.items.size == articles.size
    and every at, item in summary.items { is_item_for(item, ledger, articles[at], since) }
}

pub spec fn is_whole_story(summary: Summary, ledger: Ledger, story: Int) -> Bool {
  is_summary(summary, ledger, story, absorbed_by(ledger, story), ledger.articles_of(story), none)
}

spec fn is_listing(summary: Summary, ledger: Ledger, story: Int) -> Bool {
  is_summary(summary, ledger, story, absorbed_by(ledger, story), [], none)
}

spec fn recent_articles(ledger: Ledger, story: Int, since: Int) -> [Int] {
  ledger.articles_of(story).filter(at => is_recent(ledger, at, since))
}

pub spec fn is_recent(ledger: Ledger, article: Int, since: Int) -> Bool {
  entry = ledger.entries.get(article) else return false
  entry.run >= since or (entry.last_move is some(move) and ledger.moves[move].run >= since)
}

spec fn has_lost(ledger: Ledger, story: Int, since: Int) -> Bool {
  any move in ledger.moves {
    move.run >= since and ledger.stories[move.from].leads_to == story
  }
}

spec fn is_known(ledger: Ledger, number: Int, since: Int) -> Bool {
  story = ledger.stories.get(number) else return false
  (story.began_in else ledger.entries[story.first_article].run) < since
}

// The stories that were still apart from this one when that run started, and are now part of it.
spec fn recently_absorbed(ledger: Ledger, story: Int, since: Int) -> [Int] {
  absorbed_by(ledger, story).filter(other => was_apart(ledger, other, since))
}

spec fn was_apart(ledger: Ledger, number: Int, since: Int) -> Bool {
  story = ledger.stories.get(number) else return false
  is_known(ledger, number, since) and not (story.merged_in is some(run) and run < since)
}

// The story has been absorbed since that run started, when editors knew both it and its successor.
pub spec fn is_recent_merge(ledger: Ledger, absorbed: Int, since: Int) -> Bool {
  0 <= absorbed < ledger.stories.size
    and not ledger.is_live(absorbed)
    and was_apart(ledger, absorbed, since)
    and is_known(ledger, ledger.stories[absorbed].leads_to, since)
}

spec fn section_of(ledger: Ledger, story: Int, since: Int) -> Section? {
  if not ledger.is_live(story) { return none }
  if not is_known(ledger, story, since) { return :new }
  if recently_absorbed(ledger, story, since).size > 0 { return :merged }
  if recent_articles(ledger, story, since).size > 0 { return :growing }
  if has_lost(ledger, story, since) { :shrunk } else { none }
}

spec fn is_news(summary: Summary, ledger: Ledger, story: Int, since: Int) -> Bool {
  opaque

  is_summary(
    summary,
    ledger,
    story,
    recently_absorbed(ledger, story, since),
    recent_articles(ledger, story, since),
    since,
  )
}

spec fn times_listed(summaries: [Summary], story: Int) -> Int {
  summaries.count(summary => is_identifier(summary.story, story))
}

// Of the first `stories` stories, it has each that belongs in the section, once, and nothing else.
spec fn is_section(
  summaries: [Summary],
  section: Section,
  ledger: Ledger,
  since: Int,
  stories: Int,
) -> Bool {
  (every summary in summaries {
    any story in 0..stories { is_news(summary, ledger, story, since) }
  })
    and every story in 0..ledger.stories.size {
      times_listed(summaries, story)
        == if story < stories and section_of(ledger, story, since) == section { 1 } else { 0 }
    }
}

spec fn has_sections(changes: Changes, ledger: Ledger, since: Int, stories: Int) -> Bool {
  is_section(changes.new, :new, ledger, since, stories)
    and is_section(changes.growing, :growing, ledger, since, stories)
    and is_section(changes.merged, :merged, ledger, since, stories)
    and is_section(changes.shrunk, :shrunk, ledger, since, stories)
}

pub spec fn is_report_since(changes: Changes, ledger: Ledger, since: Int) -> Bool {
  has_sections(changes, ledger, since, ledger.stories.size)
}

pub spec fn shows_article(changes: Changes, ledger: Ledger, article: Int, since: Int) -> Bool {
  any summary in changes.new + changes.growing + changes.merged {
    lists_article(summary, ledger, article, since)
  }
}

spec fn lists_article(summary: Summary, ledger: Ledger, article: Int, since: Int) -> Bool {
  ledger.entries.get(article) is some(entry)
    and is_identifier(summary.story, ledger.stories[entry.filed_under].leads_to)
    and any item in summary.items { is_item_for(item, ledger, article, since) }
}

pub spec fn shows_merge(changes: Changes, ledger: Ledger, absorbed: Int) -> Bool {
  ledger.stories.get(absorbed) is some(story) and any summary in changes.merged {
    is_identifier(summary.story, story.leads_to)
      and any shown in summary.absorbed { is_identifier(shown.story, absorbed) }
  }
}

// The story has begun, gained or lost an article, or absorbed a story that editors knew.
spec fn has_changed(ledger: Ledger, story: Int, since: Int) -> Bool {
  (ledger.is_live(story) and not is_known(ledger, story, since))
    or (any at in 0..ledger.entries.size {
      is_recent(ledger, at, since) and ledger.is_in(at, story)
    })
    or has_lost(ledger, story, since)
    or any number, other in ledger.stories {
      number != story and other.leads_to == story and was_apart(ledger, number, since)
    }
}

spec fn times_reported(changes: Changes, story: Int) -> Int {
  times_listed(changes.new, story)
    + times_listed(changes.growing, story)
    + times_listed(changes.merged, story)
    + times_listed(changes.shrunk, story)
}

proof fn section_grows(
  before: [Summary],
  after: [Summary],
  section: Section,
  ledger: Ledger,
  since: Int,
  story: Int,
) {
  require 0 <= story < ledger.stories.size, is_section(before, section, ledger, since, story)
  require if section_of(ledger, story, since) == section {
    after.size == before.size + 1
      and identical(after[..before.size], before)
      and is_news(after[before.size], ledger, story, since)
  } else {
    identical(after, before)
  }

  claim is_section(after, section, ledger, since, story + 1)
}

proof fn order_is_free(
  before: [Summary],
  after: [Summary],
  section: Section,
  ledger: Ledger,
  since: Int,
) {
  require is_permutation(after, before),
    is_section(before, section, ledger, since, ledger.stories.size)
  claim is_section(after, section, ledger, since, ledger.stories.size)
}

proof fn changed_has_section(ledger: Ledger, story: Int, since: Int) {
  claim has_changed(ledger, story, since) == (section_of(ledger, story, since) is not none)

  spec recent = recent_articles(ledger, story, since)
  prove every at in 0..ledger.entries.size {
    recent.has(at) == (is_recent(ledger, at, since) and ledger.is_in(at, story))
  }

  prove if recent.size > 0 {
    recent.has(recent[0]) and 0 <= recent[0] < ledger.entries.size
  }
}

proof fn section_has_news(
  summaries: [Summary],
  section: Section,
  ledger: Ledger,
  since: Int,
  story: Int,
) {
  require 0 <= story < ledger.stories.size,
    is_section(summaries, section, ledger, since, ledger.stories.size)
  claim if section_of(ledger, story, since) == section {
    any summary in summaries { is_news(summary, ledger, story, since) }
  }

  prove every summary in summaries {
    every other in 0..ledger.stories.size {
      if is_news(summary, ledger, other, since) and is_identifier(summary.story, story) {
        other == story
      }
    }
  }
}

pub proof fn recent_article_is_shown(changes: Changes, ledger: Ledger, since: Int, article: Int) {
  require is_report_since(changes, ledger, since)
  require 0 <= article < ledger.entries.size, is_recent(ledger, article, since)
  claim shows_article(changes, ledger, article, since)

  spec story = ledger.stories[ledger.entries[article].filed_under].leads_to
  prove recent_articles(ledger, story, since).has(article)
  section_has_news(changes.new, :new, ledger, since, story)
  section_has_news(changes.growing, :growing, ledger, since, story)
  section_has_news(changes.merged, :merged, ledger, since, story)
  prove every summary in changes.new + changes.growing + changes.merged {
    if is_news(summary, ledger, story, since) { lists_article(summary, ledger, article, since) }
  }
}

pub proof fn recent_merge_is_shown(changes: Changes, ledger: Ledger, since: Int, absorbed: Int) {
  require is_report_since(changes, ledger, since)
  require is_recent_merge(ledger, absorbed, since)
  claim shows_merge(changes, ledger, absorbed)

  spec story = ledger.stories[absorbed].leads_to
  prove absorbed_by(ledger, story).has(absorbed)
  prove recently_absorbed(ledger, story, since).has(absorbed)
  prove section_of(ledger, story, since) == :merged
  section_has_news(changes.merged, :merged, ledger, since, story)
  prove every summary in changes.merged {
    if is_news(summary, ledger, story, since) {
      is_identifier(summary.story, story)
        and any shown in summary.absorbed { is_identifier(shown.story, absorbed) }
    }
  }
}
