// Spots reprinted copy, by the three-word phrases that two texts share.
import xxh
import ./ledger { ArticleNumber }
import ./openings { Wording }
import ./tally { Tally }

const phrase_words = 3
const sample_size = 128

// With fewer phrases than this, one changed word can make it other news, as in "an earthquake
// strikes southern Iran". So a shorter text is only a reprint if it's the same.
const fewest_phrases = 20

// Agency copy does its rounds within this time. After it, a text that's much like an earlier one is
// more likely to be another event that's written to the same formula.
const news_cycle = 72h

// A body with fewer words than this may be a form that's cut off before its news. So after the news
// cycle, its copies can only be longer by as much as a credit and a footer.
const short_body = 60
const credit_words = 10

pub fn in_same_cycle(one: Moment, other: Moment) -> Bool {
  max(one, other) - min(one, other) <= news_cycle
}

// `sample` has the smallest hashes of the text's phrases, in order. Two texts that share phrases
// keep the same ones, so their samples show how much they share.
pub data Fingerprint { phrases: Size, sample: List<u32> }

// Outlets write their own headlines for agency copy, so the headline only counts where the body is
// too short to go by.
pub fn Fingerprint.of(headline: [Text], body: [Text]) -> Fingerprint {
  var hashes = phrase_hashes(body)
  if hashes.size < fewest_phrases {
    hashes = phrase_hashes(headline.map(word => copy word) + body)
  }

  Fingerprint { phrases: hashes.size, sample: copy hashes.first_items(sample_size) }
}

// About how many words the text has, for one whose words weren't kept.
pub fn Fingerprint.words(self) -> Size { @phrases + phrase_words - 1 }

fn Fingerprint.is_sampled(self) -> Bool { @phrases > @sample.size }

fn phrase_hashes(words: [Text]) -> List<u32> {
  if words.is_empty() { return [] }

  length = min(phrase_words, words.size)
  var hashes = List<u32>()
  for at in 0..=words.size - length { hashes.push(xxh.xxh32(words[at..at + length].join(" "))) }
  hashes.sort()
  hashes.dedup()
  hashes
}

// How many of the shorter text's phrases are in the longer one, at the least.
pub type Overlap = two_thirds | nine_tenths

pub data Lookalike { number: ArticleNumber, overlap: Overlap }

// When a text was published, and how many words its body has.
pub data Printing { published: Moment, words: Size }

// Returns false if it's other news in the same form.
pub fn is_same_copy(overlap: Overlap, one: Printing, other: Printing) -> Bool {
  (shorter, longer) = (min(one.words, other.words), max(one.words, other.words))
  may_lack_the_news = shorter < short_body and longer - shorter > credit_words
  in_same_cycle(one.published, other.published)
    or (overlap == :nine_tenths and not may_lack_the_news)
}

// A reprint may be trimmed, credited and lightly edited. So two thirds of the shorter text's
// phrases have to be in the longer one, which is at most three times as long, or this is none.
// `shared` is the number of hashes that are in both samples.
fn overlap_of(one: Fingerprint, other: Fingerprint, shared: Int) -> Overlap? {
  if one.phrases > other.phrases { return overlap_of(other, one, shared) }
  if one.phrases < fewest_phrases {
    return if one == other { :nine_tenths } else { none }
  }

  if other.phrases > 3 * one.phrases { return none }

  comparable = comparable_hashes(one, other)
  if 10 * shared >= 9 * comparable { return :nine_tenths }
  if 3 * shared >= 2 * comparable { return :two_thirds }
  none
}

// The longer text's sample says nothing about hashes above those that it kept.
fn comparable_hashes(shorter: Fingerprint, longer: Fingerprint) -> Size {
  if longer.is_sampled() and longer.sample.last() is some(highest) {
    shorter.sample.partition_point(hash => hash <= highest)
  } else {
    shorter.sample.size
  }
}

// Returns true if a quarter of the shorter text's phrases are in the other, however long that is. A
// long text's sample may have none of a short one's phrases, so where the bodies' words were kept,
// those are compared instead.
pub fn share_a_quarter(
  one: Fingerprint,
  other: Fingerprint,
  one_body: Wording,
  other_body: Wording,
) -> Bool {
  if one.phrases > other.phrases { return share_a_quarter(other, one, other_body, one_body) }
  if other.is_sampled() and not one_body.hashes.is_empty() and not other_body.hashes.is_empty() {
    return 4 * phrases_of(one_body).intersection(phrases_of(other_body)).size >= one.phrases
  }

  shared = Set.of(one.sample).intersection(Set.of(other.sample)).size
  shared > 0 and 4 * shared >= comparable_hashes(one, other)
}

fn phrases_of(body: Wording) -> Set<(u32, u32, u32)> {
  words = body.hashes
  Set.of(List.filled_by(max(words.size - 2, 0), at => (words[at], words[at + 1], words[at + 2])))
}

// Finds earlier texts for one batch. It only indexes the phrases that the batch has.
pub type Finder { articles_with: Map<u32, List<ArticleNumber>> = Map(), tally: Tally = Tally.new() }

pub fn Finder.new(batch: [Fingerprint], filed: [Fingerprint]) -> Finder {
  var finder = Finder {}
  for fingerprint in batch {
    for hash in fingerprint.sample { finder.articles_with[hash] = [] }
  }

  for number, fingerprint in filed { finder.remember(number, fingerprint) }
  finder
}

pub fn Finder.remember(edit self, number: ArticleNumber, fingerprint: Fingerprint) {
  for hash in fingerprint.sample {
    if edit @articles_with.get(hash) is some(articles) { articles.push(number) }
  }
}

// Returns the remembered articles that have much the same text, earliest first.
pub fn Finder.lookalikes(
  edit self,
  fingerprint: Fingerprint,
  filed: [Fingerprint],
) -> List<Lookalike> {
  for hash in fingerprint.sample {
    articles = @articles_with.get(hash) else panic("the fingerprint is one of the batch's")
    for number in articles { @tally.add(number) }
  }

  // Stock phrases are everywhere, and a copy shares many more than that.
  var lookalikes = List<Lookalike>()
  for score in @tally.drain(min(fingerprint.sample.size, fewest_phrases / 2)) {
    overlap = overlap_of(fingerprint, filed[score.number], score.hits) else continue
    lookalikes.push(Lookalike { number: score.number, overlap })
  }

  lookalikes
}
