// Puts each new article in a story, in the ledger and in the topics alike.
part placing_replay

import ./keywords { Keywords }
import ./ledger {
  Article, ArticleNumber, Ledger, RunNumber, Story, StoryNumber, merging_keeps_partings,
}
import ./topics { Matcher, Topic }

// An original may still be other news in the same form as some earlier articles, and may repeat one
// of its own outlet's.
pub type Kind =
  | reprint(copied: ArticleNumber)
  | original(same_form: List<ArticleNumber>, repeated: ArticleNumber?)

pub spec fn has_added(before: Ledger, after: Ledger, articles: [Article]) -> Bool {
  after.continues(before)
    and after.keeps_partings(before)
    and after.entries.size == before.entries.size + articles.size
    and every at in 0..articles.size {
      after.entries[before.entries.size + at].article == articles[at]
    }
}

// What has changed is marked with this run, so that a report can find it. Each story that has been
// absorbed leads to one with an article of the run.
pub spec fn is_one_run(before: Ledger, after: Ledger, run: Int) -> Bool {
  (every at in before.entries.size..after.entries.size { after.entries[at].run == run })
    and every number, story in after.stories {
      if number < before.stories.size and before.is_live(number) == after.is_live(number) {
        story.merged_in == before.stories[number].merged_in
      } else {
        after.is_live(number)
          or (story.merged_in is some(merged_in)
            and merged_in == run
            and any at in before.entries.size..after.entries.size {
              after.stories[after.entries[at].filed_under].leads_to == story.leads_to
            })
      }
    }
}

// There's one topic for each story, and one that has been absorbed has nothing to be matched by.
pub spec fn are_in_step(ledger: Ledger, topics: [Topic]) -> Bool {
  topics.size == ledger.stories.size
    and every story in 0..topics.size { ledger.is_live(story) or topics[story].is_blank() }
}

// The ledger's latest articles were filed as these kinds.
pub spec fn are_filed_as(ledger: Ledger, kinds: [Kind]) -> Bool {
  every at, kind in kinds {
    is_filed_as(ledger, ledger.entries.size - kinds.size + at, kind)
  }
}

// A copy is a reprint of the first text in its chain, and in the same story. Nothing else is one. A
// repeat is in the story of the text that it repeats, unless it's other news in a form that's
// there.
spec fn is_filed_as(ledger: Ledger, article: Int, kind: Kind) -> Bool {
  spec entries = ledger.entries
  0 <= article < entries.size and match kind {
    :reprint(copied) => copied < article
      and entries[article].reprint_of == (entries[copied].reprint_of else copied)
      and entries[article].filed_under == entries[copied].filed_under
    :original(same_form, repeated) => entries[article].reprint_of is none
      and entries[article].repeats == repeated
      and if repeated is some(first) {
        are_together(ledger, article, first)
          or any earlier in same_form { are_together(ledger, earlier, first) }
      }
  }
}

spec fn are_together(ledger: Ledger, one: Int, other: Int) -> Bool {
  0 <= one < ledger.entries.size
    and 0 <= other < ledger.entries.size
    and ledger.stories[ledger.entries[one].filed_under].leads_to
      == ledger.stories[ledger.entries[other].filed_under].leads_to
}

// Files the articles as one run. Each has its kind and its keywords at the same position.
pub fn place_all(
  edit ledger: Ledger,
  edit topics: List<Topic>,
  articles: [Article],
  kinds: [Kind],
  keywords: [Keywords],
) {
  proved require are_in_step(ledger, topics), kinds.size == articles.size
  claim are_in_step(ledger, topics)
  claim has_added(old ledger, ledger, articles)
  claim are_filed_as(ledger, kinds)
  claim is_one_run(old ledger, ledger, (old ledger).runs())
  claim is_placing(old ledger, old topics, articles, kinds, keywords, ledger, topics)

  run = ledger.runs()
  var matcher = Matcher.new(replace(edit topics, []), keywords)
  for at, article in articles {
    invariant replay(old ledger, old topics, articles, kinds, keywords, at) is some(state)
      and identical(state.ledger, ledger)
      and identical(state.matcher, matcher)
      and state.run == run
    invariant are_in_step(ledger, matcher.topics)
    invariant has_added(old ledger, ledger, articles[..at])
    invariant is_one_run(old ledger, ledger, run) and ledger.is_current(run)
    invariant every done in 0..at {
      is_filed_as(ledger, (old ledger).entries.size + done, kinds[done])
    }

    place_one(edit ledger, edit matcher, article, kinds[at], keywords[at], run)
  }

  topics = matcher.into_topics()
}

fn place_one(
  edit ledger: Ledger,
  edit matcher: Matcher,
  article: Article,
  kind: Kind,
  keywords: Keywords,
  run: RunNumber,
) {
  proved require are_in_step(ledger, matcher.topics), ledger.is_current(run)

  match kind {
    :reprint(copied) => place_reprint(edit ledger, edit matcher, article, keywords, copied, run)
    :original(same_form, repeated) =>
      place(edit ledger, edit matcher, article, keywords, same_form, repeated, run)
  }
}

// Files a reprint with the text that it copies. It isn't matched, so even a fuller copy, which has
// keywords, merges nothing.
fn place_reprint(
  edit ledger: Ledger,
  edit matcher: Matcher,
  article: Article,
  keywords: Keywords,
  copied: ArticleNumber,
  run: RunNumber,
) {
  proved require are_in_step(ledger, matcher.topics), ledger.is_current(run)
  claim are_in_step(ledger, matcher.topics)
  claim has_added(old ledger, ledger, [article]) and is_one_run(old ledger, ledger, run)
  claim is_filed_as(ledger, (old ledger).entries.size, :reprint(copied))

  // No story is started or merged, and none gains a source.
  claim ledger.stories == (old ledger).stories
  claim every number in 0..ledger.stories.size {
    every source: Text {
      ledger.has_source(number, source) == (old ledger).has_source(number, source)
    }
  }

  // It can only change what its original's story is about, and only if it was weighed.
  claim topics.keeps_keywords(old matcher, matcher, changed: (old ledger).story_of(copied))
  claim if keywords.words.is_empty() { topics.keeps_keywords(old matcher, matcher, changed: none) }

  story = ledger.add_reprint(article, run, copied)
  if keywords.words.is_empty() {
    matcher.touch(story, article.seen)
  } else {
    matcher.grow(story, keywords, article.seen)
  }
}

// Files an article in the story of the text that it repeats, or else in the one that it matches
// best. Any other story that it matches is merged with that one, if the two were already alike and
// that unites none that an editor has parted. The article itself isn't counted as evidence for a
// merge, since it may be a roundup of unrelated news.
fn place(
  edit ledger: Ledger,
  edit matcher: Matcher,
  article: Article,
  keywords: Keywords,
  same_form: [ArticleNumber],
  repeated: ArticleNumber?,
  run: RunNumber,
) {
  proved require are_in_step(ledger, matcher.topics), ledger.is_current(run)
  claim are_in_step(ledger, matcher.topics)
  claim has_added(old ledger, ledger, [article]) and is_one_run(old ledger, ledger, run)
  claim is_filed_as(ledger, (old ledger).entries.size, :original(same_form, repeated))

  // Even other news in a form that's there goes with the text that it repeats, if that's running.
  claim if repeated is some(first) {
    spec story = (old ledger).story_of(first)
    (old matcher).has_faded(story, article.seen)
      or ledger.entries[(old ledger).entries.size].filed_under == story
  }

  // Other news in an old article's form isn't filed under that article's faded story, and no merge
  // brings anything into that story or takes anything out.
  claim every earlier in same_form {
    spec story = (old ledger).story_of(earlier)
    if (old matcher).has_faded(story, article.seen) {
      ledger.entries[(old ledger).entries.size].filed_under != story
        and is_left_alone(story, old ledger, ledger)
    }
  }

  own = repeated.map(first => ledger.story_of(first))
  alike = choose_stories(edit matcher, keywords, article.seen, ledger.stories_of(same_form), own)
  chosen = ledger.without_parted(alike)
  if chosen.is_empty() {
    _ = ledger.start_story(article, run, repeated)
    return matcher.start(keywords, article.seen)
  }

  (best, converged) = (chosen[0], chosen[1..])
  ledger.join_story(article, run, best, repeated)
  ledger.merge_all(best, converged, run)
  proof merging_keeps_partings(old ledger, ledger, chosen, run)
  matcher.grow(best, keywords, article.seen)
  spec grown = matcher.topics
  prove are_in_step(old ledger, grown)
  matcher.merge_all(best, converged)

  // The stories that the ledger has absorbed are those that were left blank.
  prove every story in 0..grown.size {
    if story == best or converged.has(story) {
      ledger.is_live(story) or matcher.topics[story].is_blank()
    } else {
      ledger.is_live(story) == (old ledger).is_live(story)
        and identical(matcher.topics[story], grown[story])
    }
  }
}

// Returns the best match, if there is one, and then the others that have converged with it. For a
// repeat, the story of its `own` outlet's earlier text is the best, whatever its words.
fn choose_stories(
  edit matcher: Matcher,
  keywords: Keywords,
  seen: Moment,
  in_form: [StoryNumber],
  own: StoryNumber?,
) -> List<StoryNumber> {
  claim identical(matcher.topics, old matcher.topics) and result.all_distinct(story => story)
  claim every story in result {
    (own == story or (story < matcher.topics.size and not matcher.topics[story].is_blank()))
      and not (in_form.has(story) and matcher.has_faded(story, seen))
  }

  claim if own is some(story) and not (in_form.has(story) and matcher.has_faded(story, seen)) {
    result.first() == story
  }

  // A form's own words would be enough to bring a story back, whatever the news.
  barred = Set.of(in_form.filter(story => matcher.has_faded(story, seen)))
  var matches = matcher.matches(keywords, seen)
  matches.retain(story => not barred.has(story))
  best = if own is some(story) and not barred.has(story) {
    story
  } else {
    matches.first() else return []
  }

  [best] + matches.filter(story => story != best and matcher.have_converged(best, story))
}

// The same identifiers lead to the story as before.
spec fn is_left_alone(story: Int, before: Ledger, after: Ledger) -> Bool {
  every number in 0..before.stories.size {
    (after.stories[number].leads_to == story) == (before.stories[number].leads_to == story)
  }
}
