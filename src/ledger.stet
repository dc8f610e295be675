// The record of which article belongs to which story. It doesn't judge what belongs together, but
// its claims hold whatever it's told to file, merge or move.
part ledger_moves, ledger_moves_rules
part ledger_partings, ledger_partings_rules
part ledger_undoing, ledger_undoing_rules

import bytes { Bytes }

// These are numbered from 0 in the order that they came, and never removed.
pub type ArticleNumber = Size
pub type StoryNumber = Size
pub type RunNumber = Size
pub type MoveNumber = Size

pub data Article {
  id: Text,
  outlet: Text,
  source: Text,  // the outlet's name, normalized so that all of its spellings are one
  headline: Text,
  published: Moment,
  seen: Moment,  // the same, unless the outlet's date was still in the future when it was filed
  digest: u64,   // of the headline and the body, to tell a revision from a resent article
}

// An article's moves are kept in two fields, because reports and undos ask different things. A
// report says where the article last came from, even by an undo, and that's `last_move`. An undo
// needs the moves that the article still counts as moved by, which `moves_of` gives:
// `earlier_moves`, and then `last_move` unless that's an undo. Older archives have only
// `last_move`, so they need no converting.
pub data Entry {
  article: Article,
  run: RunNumber,
  filed_under: StoryNumber,  // or moved to, and which may have been merged since
  reprint_of: ArticleNumber?,
  repeats: ArticleNumber? = none,  // the first of its own outlet's texts that an original repeats
  last_move: MoveNumber? = none,  // which may be an undo
  earlier_moves: List<MoveNumber> = [],  // except for undos, and moves that it was taken back from
}

pub data Story {
  leads_to: StoryNumber,         // itself, until it's merged
  first_article: ArticleNumber,  // what it "began as"
  merged_in: RunNumber?,
  began_in: RunNumber? = none,  // if a move chose `first_article`, whose own run says nothing then
}

// An editor moved articles between these two stories, either of which may have been merged since.
pub data Move { run: RunNumber, from: StoryNumber, to: StoryNumber, kind: MoveKind = :standing }

// Only a standing move parts its stories. An undo is on record as a move back.
pub type MoveKind = standing | undone | undo

pub type Ledger {
  pub readonly entries: List<Entry> = [],
  pub readonly stories: List<Story> = [],
  pub readonly moves: List<Move> = [],
}
  // Every article has a story.
  claim every entry in @entries { entry.filed_under < @stories.size }
  // Every identifier leads in one step to a story that hasn't been merged.
  claim every number in 0..@stories.size {
    @stories[number].leads_to <= number
      and @stories[@stories[number].leads_to].leads_to == @stories[number].leads_to
  }
  // No story is empty, unless it has been absorbed.
  claim every number in 0..@stories.size {
    @stories[number].first_article < @entries.size
      and if @stories[number].leads_to == number {
        @stories[@entries[@stories[number].first_article].filed_under].leads_to == number
      }
  }
  // A reprint is in the same story as its original, which isn't a reprint itself.
  claim every at in 0..@entries.size {
    if @entries[at].reprint_of is some(original) {
      original < at
        and @entries[original].reprint_of is none
        and @entries[original].filed_under == @entries[at].filed_under
    }
  }
  // Articles are in the order of their runs.
  claim every at in 1..@entries.size { @entries[at - 1].run <= @entries[at].run }
  // Moves are between stories that exist, and a moved article is where its last move put it.
  claim every move in @moves { move.from < @stories.size and move.to < @stories.size }
  claim every entry in @entries {
    if entry.last_move is some(move) { move < @moves.size and @moves[move].to == entry.filed_under }
  }
  // An article's earlier moves exist too.
  claim every entry in @entries {
    every move in entry.earlier_moves { move < @moves.size }
  }
  // A filed article is never changed or removed, though it may be moved.
  claim every method {
    @entries.size >= (old @entries).size and every at, was in old @entries {
      @entries[at].article == was.article
        and @entries[at].run == was.run
        and @entries[at].reprint_of == was.reprint_of
        and @entries[at].repeats == was.repeats
    }
  }
  // An identifier is never withdrawn, and always leads to the same story as its successor does.
  claim every method {
    @stories.size >= (old @stories).size and every number in 0..(old @stories).size {
      @stories[number].leads_to == @stories[(old @stories)[number].leads_to].leads_to
    }
  }

pub Ledger is Bytes

// The two rules above, over any number of changes that aren't moves.
pub spec fn Ledger.continues(self, before: Ledger) -> Bool {
  @entries.size >= before.entries.size
    and @stories.size >= before.stories.size
    and @moves == before.moves
    and (every at in 0..before.entries.size { @entries[at] == before.entries[at] })
    and every number in 0..before.stories.size {
      @stories[number].first_article == before.stories[number].first_article
        and @stories[number].began_in == before.stories[number].began_in
        and @stories[number].leads_to == @stories[before.stories[number].leads_to].leads_to
    }
}

// Whatever led where either identifier did now leads to the older of those two stories, and nothing
// else has moved.
pub spec fn Ledger.has_united(self, before: Ledger, one: Int, other: Int) -> Bool {
  if not (0 <= one < before.stories.size and 0 <= other < before.stories.size) { return false }
  (mine, theirs) = (before.stories[one].leads_to, before.stories[other].leads_to)
  @entries == before.entries
    and @moves == before.moves
    and @stories.size == before.stories.size
    and every number, was in before.stories {
      @stories[number].first_article == was.first_article
        and @stories[number].began_in == was.began_in
        and @stories[number].merged_in
          == (if mine != theirs and number == max(mine, theirs) {
            before.runs()
          } else {
            was.merged_in
          })
        and @stories[number].leads_to
          == if was.leads_to == mine or was.leads_to == theirs {
            min(mine, theirs)
          } else {
            was.leads_to
          }
    }
}

// The two have the same articles in the same stories, though those may be spelled differently.
pub spec fn Ledger.is_grouped_like(self, other: Ledger) -> Bool {
  @stories == other.stories
    and @moves == other.moves
    and @entries.size == other.entries.size
    and every at, entry in @entries {
      entry.article.is_like(other.entries[at].article)
        and entry.run == other.entries[at].run
        and entry.filed_under == other.entries[at].filed_under
        and entry.reprint_of == other.entries[at].reprint_of
        and entry.repeats == other.entries[at].repeats
        and entry.last_move == other.entries[at].last_move
        and entry.earlier_moves == other.entries[at].earlier_moves
    }
}

pub spec fn Article.is_like(self, other: Article) -> Bool {
  @id == other.id
    and @source == other.source
    and @published == other.published
    and @seen == other.seen
}

pub fn Ledger.new() -> Ledger { Ledger {} }

// A run that changes nothing isn't counted.
pub fn Ledger.runs(self) -> Size {
  claim every entry in @entries { entry.run < result }
  claim every move in @moves { move.run < result }
  claim every story in @stories {
    (story.began_in else -1) < result and (story.merged_in else -1) < result
  }

  max(runs_through(@entries.last()?.run), runs_that_changed(@stories, @moves))
}

fn runs_through(latest: RunNumber?) -> Size {
  if latest is some(run) { run + 1 } else { 0 }
}

fn runs_that_changed(stories: [Story], moves: [Move]) -> Size {
  var runs = 0
  for move in moves { runs = max(runs, move.run + 1) }
  for story in stories {
    runs = max(runs, max(runs_through(story.began_in), runs_through(story.merged_in)))
  }

  runs
}

// Nothing has been filed in a later run.
pub spec fn Ledger.is_current(self, run: Int) -> Bool {
  every entry in @entries { entry.run <= run }
}

pub spec fn Ledger.has_articles(self, articles: [ArticleNumber]) -> Bool {
  every article in articles { article < @entries.size }
}

// The identifier has been given out, and its story hasn't been absorbed.
pub spec fn Ledger.is_live(self, story: Int) -> Bool {
  0 <= story < @stories.size and @stories[story].leads_to == story
}

// The article is in that story now.
pub spec fn Ledger.is_in(self, article: Int, story: Int) -> Bool {
  0 <= article < @entries.size and @stories[@entries[article].filed_under].leads_to == story
}

pub fn Ledger.successor(self, story: StoryNumber) -> StoryNumber {
  require story < @stories.size

  @stories[story].leads_to
}

pub fn Ledger.story_of(self, article: ArticleNumber) -> StoryNumber {
  require article < @entries.size
  claim result == @stories[@entries[article].filed_under].leads_to

  @successor(@entries[article].filed_under)
}

pub fn Ledger.began_in(self, story: StoryNumber) -> RunNumber {
  require story < @stories.size

  @stories[story].began_in else @entries[@stories[story].first_article].run
}

pub fn Ledger.stories_of(self, articles: [ArticleNumber]) -> List<StoryNumber> {
  articles.map(article => @story_of(article))
}

// Returns the original of each article, which is the article itself unless it's a reprint.
pub fn Ledger.originals(self) -> List<ArticleNumber> {
  List.filled_by(@entries.size, at => @entries[at].reprint_of else at)
}

pub fn Ledger.start_story(
  edit self,
  take article: Article,
  run: RunNumber,
  repeats: ArticleNumber? = none,
) -> StoryNumber {
  proved require @is_current(run)

  // The identifier has never been used, and no other story changes.
  claim result == (old @stories).size and @stories.size == result + 1
  claim @stories[..result] == old @stories and @stories[result].leads_to == result
  claim @entries
    == old @entries
      + [Entry { article: old article, run, filed_under: result, reprint_of: none, repeats }]

  story = @stories.size
  @stories.push(Story { leads_to: story, first_article: @entries.size, merged_in: none })
  @entries.push(Entry { article, run, filed_under: story, reprint_of: none, repeats })
  story
}

pub fn Ledger.join_story(
  edit self,
  take article: Article,
  run: RunNumber,
  story: StoryNumber,
  repeats: ArticleNumber? = none,
) {
  require story < @stories.size
  proved require @is_live(story), @is_current(run)
  claim @stories == old @stories
  claim @entries
    == old @entries
      + [Entry { article: old article, run, filed_under: story, reprint_of: none, repeats }]

  @entries.push(Entry { article, run, filed_under: story, reprint_of: none, repeats })
}

// `copied` may be a reprint itself, in which case this is a reprint of the same original.
pub fn Ledger.add_reprint(
  edit self,
  take article: Article,
  run: RunNumber,
  copied: ArticleNumber,
) -> StoryNumber {
  require copied < @entries.size
  proved require @is_current(run)
  claim @stories == old @stories and @entries.size == (old @entries).size + 1
  claim @entries[..@entries.size - 1] == old @entries
  claim @entries[@entries.size - 1].article == old article
    and @entries[@entries.size - 1].run == run
  claim @entries[@entries.size - 1].reprint_of == (@entries[copied].reprint_of else copied)
  claim result == @story_of(copied) and result == @story_of(@entries.size - 1)

  // No story gains or loses a source.
  claim every story in 0..@stories.size {
    every source: Text {
      @has_source(story, source) == (old self).has_source(story, source)
    }
  }

  original = @entries[copied].reprint_of else copied
  filed_under = @entries[original].filed_under
  @entries.push(Entry { article, run, filed_under, reprint_of: original })
  @successor(filed_under)
}

// The older story keeps its identifier, since editors have known it for longer. Returns that one.
pub fn Ledger.merge(
  edit self,
  one: StoryNumber,
  other: StoryNumber,
  run: RunNumber,
) -> StoryNumber {
  require one < @stories.size, other < @stories.size, one != other
  require @stories[one].leads_to == one, @stories[other].leads_to == other
  proved require @is_live(one) and @is_live(other) and one != other
  claim result == min(one, other)
  claim @entries == old @entries and @stories.size == (old @stories).size

  // Whatever led to either story leads to the survivor, and nothing else moves.
  claim every number in 0..@stories.size {
    spec before = (old @stories)[number].leads_to
    @stories[number].leads_to == if before == one or before == other { result } else { before }
  }

  // The absorbed story notes when that happened.
  claim every number in 0..@stories.size {
    @stories[number].merged_in
      == if number == max(one, other) { run } else { (old @stories)[number].merged_in }
  }

  survivor = min(one, other)
  absorbed = max(one, other)
  @stories[absorbed].merged_in = run
  for edit story in @stories[absorbed..] {
    if story.leads_to == absorbed { story.leads_to = survivor }
  }

  survivor
}

// Merges the story with each of the others.
pub fn Ledger.merge_all(edit self, story: StoryNumber, others: [StoryNumber], run: RunNumber) {
  proved require @is_live(story),
    are_apart(story, others),
    every other in others { @is_live(other) }
  claim @entries == old @entries and has_merged(old @stories, @stories, story, others, run)

  var survivor = story
  for at, other in others {
    invariant survivor == oldest(story, others[..at])

    // So far, it has merged the story with the others that came before this one.
    invariant has_merged(old @stories, @stories, story, others[..at], run)

    survivor = @merge(survivor, other, run)
  }
}

pub spec fn are_apart(story: Int, others: [StoryNumber]) -> Bool {
  not others.has(story) and others.all_distinct(other => other)
}

pub spec fn oldest(story: Int, others: [StoryNumber]) -> Int {
  claim result == story or others.has(result)
  claim result <= story and every other in others { result <= other }

  last = others.last() else return story
  min(oldest(story, others[..others.size - 1]), last)
}

// Whatever led to one of the stories leads to the oldest, and nothing else moves.
pub spec fn has_merged(
  before: [Story],
  after: [Story],
  story: Int,
  others: [StoryNumber],
  run: Int,
) -> Bool {
  survivor = oldest(story, others)
  after.size == before.size and every number, was in before {
    spec now = after[number]
    spec is_absorbed = number != survivor and (number == story or others.has(number))
    now.first_article == was.first_article
      and now.began_in == was.began_in
      and now.leads_to
        == (if was.leads_to == story or others.has(was.leads_to) { survivor } else { was.leads_to })
      and if is_absorbed {
        now.merged_in is some(merged_in) and merged_in == run
      } else {
        now.merged_in == was.merged_in
      }
  }
}

pub proof fn merging_has_one_outcome(
  before: [Story],
  one: [Story],
  other: [Story],
  story: Int,
  others: [StoryNumber],
  run: Int,
) {
  about has_merged(before, one, story, others, run), has_merged(before, other, story, others, run)
  claim if has_merged(before, one, story, others, run)
      and has_merged(before, other, story, others, run) {
    one == other
  }
}

pub spec fn Ledger.articles_of(self, story: Int) -> [Int] {
  claim every at, entry in @entries {
    if @stories[entry.filed_under].leads_to == story { result.has(at) }
  }

  prove every at in 0..@entries.size { range_list(0, @entries.size)[at] == at }

  range_list(0, @entries.size).filter(at => @stories[@entries[at].filed_under].leads_to == story)
}

// Returns the articles of each story, in the order that they were filed. A merged story has none.
pub fn Ledger.members(self) -> List<List<ArticleNumber>> {
  claim result.size == @stories.size
  claim every story in 0..result.size { result[story] == @articles_of(story) }

  // Every article is listed under its own story, and under no other.
  claim every story in 0..result.size {
    every article in 0..@entries.size {
      result[story].has(article) == (@story_of(article) == story)
    }
  }

  // It's listed there only once.
  claim every articles in result {
    every at in 1..articles.size { articles[at - 1] < articles[at] }
  }

  var members = List.filled(@stories.size, List<ArticleNumber>())
  for article in 0..@entries.size {
    invariant members.size == @stories.size

    members[@story_of(article)].push(article)
  }

  members
}

// An outlet is a source of a story if one of its articles there isn't a reprint.
pub spec fn Ledger.has_source(self, story: Int, source: Text) -> Bool {
  any at in 0..@entries.size { @is_from(@entries[at], story, source) }
}

spec fn Ledger.is_from(self, entry: Entry, story: Int, source: Text) -> Bool {
  @stories[entry.filed_under].leads_to == story
    and entry.reprint_of is none
    and entry.article.source == source
}

// Returns the independent sources of each story.
pub fn Ledger.sources(self) -> List<Set<Text>> {
  claim result.size == @stories.size
  claim every story in 0..result.size {
    every source: Text { result[story].has(source) == @has_source(story, source) }
  }

  var sources = List.filled(@stories.size, Set<Text>())
  for at, entry in @entries {
    invariant every story in 0..sources.size {
      every source: Text {
        sources[story].has(source) == any done in 0..at { @is_from(@entries[done], story, source) }
      }
    }

    if entry.reprint_of is none {
      sources[@successor(entry.filed_under)].add(entry.article.source)
    }
  }

  sources
}
