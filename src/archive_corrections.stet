// Carries out an editor's merges, moves and undos, in the ledger and in the topics alike. Each is a
// run.
part of archive

// Merges the stories that the two identifiers lead to, unless they're already one. The successor
// keeps a snapshot of each, so that the follow-ups of either still find it.
pub fn Archive.merge(edit self, one: StoryNumber, other: StoryNumber) {
  claim @ledger.has_united(old @ledger, one, other)

  // The successor has a snapshot of each of the two stories, and all of their earlier ones.
  claim if @ledger != old @ledger {
    spec older = (old @topics)[min((old @ledger).successor(one), (old @ledger).successor(other))]
    spec newer = (old @topics)[max((old @ledger).successor(one), (old @ledger).successor(other))]
    identical(
      @topics[@ledger.successor(one)].snapshots,
      older.snapshots + [older.keywords] + newer.snapshots + [newer.keywords],
    )
  }

  (mine, theirs) = (@ledger.successor(one), @ledger.successor(other))
  if mine == theirs { return }

  survivor = @ledger.merge(mine, theirs, @ledger.runs())
  @topics[mine].snapshots.push(@topics[mine].keywords)
  @topics[theirs].snapshots.push(@topics[theirs].keywords)
  var matcher = Matcher.new(replace(edit @topics, []), [])
  matcher.merge(survivor, absorbed: max(mine, theirs))
  @topics = matcher.into_topics()
}

// Moves articles as `Ledger.move` does, and makes both stories about those that they then have.
pub fn Archive.move(edit self, named: [ArticleNumber], to: StoryNumber?) {
  proved require @ledger.has_articles(named)
  claim if fails or @ledger == old @ledger { identical(self, old self) }
  claim succeeds == (old @ledger).can_move(named, to)
  claim if succeeds { @ledger.has_moved(old @ledger, named, to) }

  move = @ledger.move(named, to) else return
  @topics.grow_to(@ledger.stories.size, Topic.empty())
  @renew_topics(move)
}

// The same for `Ledger.undo`.
pub fn Archive.undo(edit self, run: Int) {
  claim if fails or @ledger == old @ledger { identical(self, old self) }
  claim succeeds == (old @ledger).can_undo(run)
  claim if succeeds { @ledger.has_undone(old @ledger, run) }
  claim @ledger.keeps_other_partings(old @ledger, run)

  undo = @ledger.undo(run) else return

  // If that has merged the two, the one that's absorbed is left with no keywords.
  @topics[undo.from] = Topic.empty()
  @topics[undo.to] = Topic.empty()
  @renew_topics(undo)
}

fn Archive.renew_topics(edit self, move: Move) {
  members = @ledger.members()
  for story in [move.from, move.to] {
    if @ledger.successor(story) == story { @topics[story] = @topic_of(members[story]) }
  }
}

// Returns the topic of a story that these articles have joined one by one. As in a batch, a reprint
// that has no keywords only keeps the story from fading.
fn Archive.topic_of(self, articles: [ArticleNumber]) -> Topic {
  var keywords = Keywords.empty()
  for at, weighed in @weights_of(articles) {
    is_original = @ledger.entries[articles[at]].reprint_of is none
    if is_original or not weighed.words.is_empty() { keywords = keywords.plus(weighed) }
  }

  times = articles.map(article => @ledger.entries[article].article.seen)
  Topic { keywords, last_seen: times.max() else panic("no story is empty") }
}
