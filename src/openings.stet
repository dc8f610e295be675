// Spots a body that is, word for word, the opening or the whole of another.
import xxh
import ./ledger { ArticleNumber }

const fewest_words = 12

// Datelines and credits differ, so this many words may be passed over at the start of each body.
const most_skipped = 5

// A hash of each word of a body, in order. An opening may end anywhere, so all of them are kept.
pub data Wording { hashes: List<u32> = [] }

pub fn Wording.of(body: [Text]) -> Wording { Wording { hashes: body.map(word => xxh.xxh32(word)) } }

pub fn Wording.can_open(self) -> Bool { @hashes.size >= fewest_words }

// The number of places where a match may start, since it needs enough words after it.
fn Wording.starts(self) -> Size { (@hashes.size - fewest_words + 1).clamp(0, most_skipped + 1) }

fn Wording.lead(self, skipped: Size) -> [u32] { @hashes[skipped..skipped + fewest_words] }

// Returns true if this body opens the other, or the other opens it.
pub fn Wording.opens_alike(self, other: Wording) -> Bool {
  for mine in 0..@starts() {
    for theirs in 0..other.starts() {
      if one_opens_the_other(@hashes[mine..], other.hashes[theirs..]) { return true }
    }
  }

  false
}

data Start { article: ArticleNumber, skipped: Size }

// Finds earlier bodies for one batch. It only indexes the leads that the batch has, and lists the
// places where each is found in the order of filing.
pub type Index { wordings: [Wording], starts_with: Map<List<u32>, List<Start>> }

// The batch is `wordings[first..]`.
pub fn Index.new(wordings: [Wording], first: ArticleNumber) -> Index {
  var starts_with = Map<List<u32>, List<Start>>()
  for wording in wordings[first..] {
    for skipped in 0..wording.starts() { starts_with[copy wording.lead(skipped)] = [] }
  }

  for article, wording in wordings {
    for skipped in 0..wording.starts() {
      edit starts = starts_with.get(wording.lead(skipped)) else continue
      starts.push(Start { article, skipped })
    }
  }

  Index { wordings, starts_with }
}

// Returns the first eligible article below `before` that opens this one, or that this one opens.
// A match is passed over unless it `counts`, which is slower to tell, and so is asked last.
pub fn Index.first_copy(
  self,
  article: ArticleNumber,
  before: ArticleNumber,
  is_eligible: fn(ArticleNumber) -> Bool,
  counts: fn(ArticleNumber) -> Bool,
) -> ArticleNumber? {
  wording = @wordings[article]
  var first = before
  for skipped in 0..wording.starts() {
    starts = @starts_with.get(wording.lead(skipped)) else panic("the article is one of the batch's")
    for start in starts {
      if start.article >= first { break }
      other = @wordings[start.article].hashes[start.skipped..]
      if is_eligible(start.article)
          and one_opens_the_other(wording.hashes[skipped..], other)
          and counts(start.article) {
        first = start.article
      }
    }
  }

  if first < before { first } else { none }
}

// Bodies that are compared often begin alike, so the last word is the likeliest to differ.
fn one_opens_the_other(one: [u32], other: [u32]) -> Bool {
  last = min(one.size, other.size) - 1
  one[last] == other[last] and one[..last] == other[..last]
}
