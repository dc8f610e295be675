// Replays `place_all` an article at a time, so that a proof can compare two runs of it.
part of placing

data State { ledger: Ledger, matcher: Matcher, run: RunNumber }

// To a proof, these return none if the code that they call doesn't return.
fn first_state(ledger: Ledger, topics: [Topic], keywords: [Keywords]) -> State? {
  State { ledger, matcher: Matcher.new(copy topics, keywords), run: ledger.runs() }
}

fn next_state(state: State, article: Article, kind: Kind, keywords: Keywords) -> State? {
  proved require is_ready(state)

  var next = copy state
  place_one(edit next.ledger, edit next.matcher, article, kind, keywords, state.run)
  next
}

fn choice(
  state: State,
  seen: Moment,
  keywords: Keywords,
  same_form: [ArticleNumber],
  repeated: ArticleNumber?,
) -> List<StoryNumber>? {
  var matcher = copy state.matcher
  own = repeated.map(first => state.ledger.story_of(first))
  alike = choose_stories(edit matcher, keywords, seen, state.ledger.stories_of(same_form), own)
  state.ledger.without_parted(alike)
}

spec fn is_ready(state: State) -> Bool {
  are_in_step(state.ledger, state.matcher.topics) and state.ledger.is_current(state.run)
}

// The state after the first `count` articles.
spec fn replay(
  ledger: Ledger,
  topics: List<Topic>,
  articles: List<Article>,
  kinds: List<Kind>,
  keywords: List<Keywords>,
  count: Int,
) -> State? {
  decreases max(count, 0)

  if count <= 0 { return first_state(ledger, topics, keywords) }
  before = try replay(ledger, topics, articles, kinds, keywords, count - 1)
  if not is_ready(before) { return none }
  next_state(
    before,
    try articles.get(count - 1),
    try kinds.get(count - 1),
    try keywords.get(count - 1),
  )
}

pub spec fn is_placing(
  ledger: Ledger,
  topics: List<Topic>,
  articles: List<Article>,
  kinds: List<Kind>,
  keywords: List<Keywords>,
  ledger_after: Ledger,
  topics_after: [Topic],
) -> Bool {
  opaque

  replay(ledger, topics, articles, kinds, keywords, articles.size) is some(state)
    and identical(state.ledger, ledger_after)
    and identical(state.matcher.topics, topics_after)
}

spec fn are_alike(one: State, other: State) -> Bool {
  one.ledger.is_grouped_like(other.ledger)
    and identical(one.matcher, other.matcher)
    and one.run == other.run
}

// The ledger has an original as its latest article, in the first of the chosen stories, which has
// been merged with the others. If none was chosen, it has started a story.
spec fn is_filed_in(
  before: Ledger,
  after: Ledger,
  article: Article,
  repeated: ArticleNumber?,
  chosen: [StoryNumber],
  run: RunNumber,
) -> Bool {
  number = before.entries.size
  if after.entries.size != number + 1 or after.entries[..number] != before.entries { return false }

  entry = after.entries[number]
  after.moves == before.moves
    and entry.article == article
    and entry.run == run
    and entry.reprint_of is none
    and entry.repeats == repeated
    and entry.last_move is none
    and entry.earlier_moves.is_empty()
    and if chosen.size > 0 {
      entry.filed_under == chosen[0]
        and ledger.has_merged(before.stories, after.stories, chosen[0], chosen[1..], run)
    } else {
      entry.filed_under == before.stories.size
        and has_started(before.stories, after.stories, number)
    }
}

spec fn has_started(before: [Story], after: [Story], article: Int) -> Bool {
  after.size == before.size + 1
    and after[..before.size] == before
    and after[before.size].leads_to == before.size
    and after[before.size].first_article == article
    and after[before.size].merged_in is none
    and after[before.size].began_in is none
}

proof fn step_follows_choice(
  state: State,
  article: Article,
  keywords: Keywords,
  same_form: List<ArticleNumber>,
  repeated: ArticleNumber?,
) {
  require is_ready(state)
  claim if next_state(state, article, :original(same_form, repeated), keywords) is some(next) {
    choice(state, article.seen, keywords, same_form, repeated) is some(chosen)
      and is_filed_in(state.ledger, next.ledger, article, repeated, chosen, state.run)
  }
}

proof fn steps_agree(
  one: State,
  other: State,
  article: Article,
  respelled: Article,
  kind: Kind,
  keywords: Keywords,
) {
  require is_ready(one), is_ready(other), are_alike(one, other), article.is_like(respelled)
  claim if next_state(one, article, kind, keywords) is some(mine)
      and next_state(other, respelled, kind, keywords) is some(theirs) {
    are_alike(mine, theirs)
  }

  if next_state(one, article, kind, keywords) is some(mine)
      and next_state(other, respelled, kind, keywords) is some(theirs) {
    match kind {
      :reprint(_) => { prove are_alike(mine, theirs) }
      :original(same_form, repeated) => {
        prove one.ledger.stories_of(same_form) == other.ledger.stories_of(same_form)
        prove identical(mine.matcher, theirs.matcher)
        step_follows_choice(one, article, keywords, same_form, repeated)
        step_follows_choice(other, respelled, keywords, same_form, repeated)
        prove mine.ledger.is_grouped_like(theirs.ledger)
      }
    }
  }
}

proof fn replays_agree(
  one: Ledger,
  other: Ledger,
  topics: List<Topic>,
  articles: List<Article>,
  respelled: List<Article>,
  kinds: List<Kind>,
  keywords: List<Keywords>,
  count: Int,
) {
  require one.is_grouped_like(other), articles.size == respelled.size
  require every at, article in articles { article.is_like(respelled[at]) }
  claim if replay(one, topics, articles, kinds, keywords, count) is some(mine)
      and replay(other, topics, respelled, kinds, keywords, count) is some(theirs) {
    are_alike(mine, theirs)
  }

  decreases max(count, 0)

  if count > 0 {
    replays_agree(one, other, topics, articles, respelled, kinds, keywords, count - 1)
    if replay(one, topics, articles, kinds, keywords, count - 1) is some(mine)
        and replay(other, topics, respelled, kinds, keywords, count - 1) is some(theirs)
        and is_ready(mine)
        and is_ready(theirs)
        and count <= articles.size
        and count <= kinds.size
        and count <= keywords.size {
      steps_agree(
        mine,
        theirs,
        articles[count - 1],
        respelled[count - 1],
        kinds[count - 1],
        keywords[count - 1],
      )
    }
  }
}

pub proof fn placings_agree(
  one: Ledger,
  other: Ledger,
  topics: List<Topic>,
  articles: List<Article>,
  respelled: List<Article>,
  kinds: List<Kind>,
  keywords: List<Keywords>,
  one_after: Ledger,
  other_after: Ledger,
  my_topics: [Topic],
  their_topics: [Topic],
) {
  require one.is_grouped_like(other), articles.size == respelled.size
  require every at, article in articles { article.is_like(respelled[at]) }
  require is_placing(one, topics, articles, kinds, keywords, one_after, my_topics),
    is_placing(other, topics, respelled, kinds, keywords, other_after, their_topics)

  claim one_after.is_grouped_like(other_after) and identical(my_topics, their_topics)

  replays_agree(one, other, topics, articles, respelled, kinds, keywords, articles.size)
}
