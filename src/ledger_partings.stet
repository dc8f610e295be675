// Which stories an editor's moves have parted, so that no batch merges them.
part of ledger

// Keeps each of the stories in turn, unless it has been parted from one that's kept already.
pub fn Ledger.without_parted(self, candidates: [StoryNumber]) -> List<StoryNumber> {
  keep_unparted(@stories, @moves, candidates)
}

fn keep_unparted(stories: [Story], moves: [Move], candidates: [StoryNumber]) -> List<StoryNumber> {
  claim result.first() == candidates.first() and every story in result { candidates.has(story) }
  claim if candidates.all_distinct(story => story) { result.all_distinct(story => story) }

  // No two of them have been parted, and none is passed over for any other reason.
  claim are_unparted(stories, moves, result)
  claim every story in candidates {
    result.has(story) or any other in result { are_parted(stories, moves, story, other) }
  }

  var kept = List<StoryNumber>()
  for story in candidates {
    if not kept.any(other => are_parted(stories, moves, story, other)) { kept.push(story) }
  }

  kept
}

// A standing move parts its two stories, and whichever they have been merged into since.
fn are_parted(stories: [Story], moves: [Move], one: StoryNumber, other: StoryNumber) -> Bool {
  moves.any(move => {
    (from, to) = (stories[move.from].leads_to, stories[move.to].leads_to)
    move.kind == :standing and ((from == one and to == other) or (from == other and to == one))
  })
}
