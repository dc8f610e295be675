// All that's remembered from one run to the next, and how a batch is filed in it.
part archive_copies, archive_corrections, archive_lookup, archive_older
part archive_rules, archive_sifting, archive_spelling, archive_weighing

import bytes { Bytes }
import unicode
import xxh
import ./batch { Incoming }
import ./echoes { Headline, Headlines }
import ./families { BodySize, Families }
import ./keywords { Keywords, Mentions, Vocabulary }
import ./ledger { Article, ArticleNumber, Ledger, Move, StoryNumber }
import ./lengths { Lengths, is_over_twice }
import ./letters { Letters }
import ./openings { Wording }
import ./placing { Kind }
import ./reprints { Finder, Fingerprint, Lookalike, Printing }
import ./topics { Matcher, Topic }
import ./words { Stemmer }

// Bodies aren't kept, only what's needed to compare later articles with them. That was made with
// `letters`, so an archive's table never changes.
pub type Archive {
  pub readonly letters: Letters,
  pub readonly ledger: Ledger = Ledger.new(),
  vocabulary: Vocabulary = Vocabulary.new(),
  fingerprints: List<Fingerprint> = [],
  topics: List<Topic> = [],
  wordings: List<Wording> = [],
  lengths: Lengths = Lengths.new(),
  weights: List<Keywords> = [],  // of the latest articles, since older versions kept none
}
  // Each article has a fingerprint, and a wording too, though an older archive has none of those.
  claim @fingerprints.size == @ledger.entries.size
  claim @wordings.size == @ledger.entries.size or @wordings.is_empty()
  claim @weights.size <= @ledger.entries.size
  // Each story has a topic, which is empty if the story has been absorbed.
  claim placing.are_in_step(@ledger, @topics)

pub Archive is Bytes { is_saved = true }

pub fn Archive.new(take letters: Letters) -> Archive { Archive { letters } }

pub fn Archive.file(edit self, batch: [Incoming], now: Moment) -> Receipt {
  // Every article of the batch is in the ledger afterward.
  claim @has_all(batch)

  // Whatever was added came from the batch, with its headline and its date untouched.
  claim every at in (old @ledger).entries.size..@ledger.entries.size {
    any incoming in batch { is_as_sent(@ledger.entries[at].article, incoming) }
  }

  // A revision is never filed in place of an earlier version that came with it.
  claim every at in (old @ledger).entries.size..@ledger.entries.size {
    is_first_version(@ledger.entries[at].article, batch, @letters)
  }

  // No article is filed twice.
  claim every at in (old @ledger).entries.size..@ledger.entries.size {
    every earlier in 0..at {
      key_of(@ledger.entries[earlier].article) != key_of(@ledger.entries[at].article)
    }
  }

  // Earlier articles and identifiers are kept, and so is the table that they were compared by.
  claim @ledger.continues(old @ledger) and identical(@letters, old @letters)

  // Stories that an editor has parted are never made one.
  claim @ledger.keeps_partings(old @ledger)

  // Just the articles that are spotted as copies are filed as reprints, each in its original's
  // story. Each one that's spotted as a repeat is in the story of the text that it repeats.
  claim placing.are_filed_as(@ledger, @spotted(old self))

  // The batch is the next run, and each story that it merges has one of its articles.
  claim placing.is_one_run(old @ledger, @ledger, (old @ledger).runs())

  // This is what the proof in src/archive_spelling.stet follows.
  claim is_filing(
    old self,
    (old self).sift(batch, now).articles,
    (old self).sift(batch, now).texts,
    self,
  )

  sifted = @sift(batch, now)
  @file_new(sifted.articles, sifted.texts)
  receipt_for(sifted.sent, sifted.articles.size, @ledger)
}

// What sifting, finding copies and weighing need to know of an article, besides its text.
data Byline { source: Str, id: Str, published: Moment }

fn byline_of(article: Article) -> Byline {
  Byline { source: article.source, id: article.id, published: article.published }
}

fn bylines_of(articles: [Article]) -> List<Byline> { articles.map(article => byline_of(article)) }

fn bylines_in(ledger: Ledger) -> List<Byline> {
  ledger.entries.map(entry => byline_of(entry.article))
}

// The bylines that the ledger will have once the articles are filed.
fn bylines_with(ledger: Ledger, articles: [Article]) -> List<Byline> {
  bylines_in(ledger) + bylines_of(articles)
}

fn Archive.file_new(edit self, articles: [Article], texts: [Comparable]) {
  proved require texts.size == articles.size

  // Whatever the matching decides, each article is filed once, just as it came.
  claim placing.has_added(old @ledger, @ledger, articles)
  claim placing.is_one_run(old @ledger, @ledger, (old @ledger).runs())
  claim placing.are_filed_as(@ledger, @spotted(old self))
  claim is_filing(old self, articles, texts, self)

  first = @ledger.entries.size
  remember(edit @fingerprints, edit @wordings, texts)
  bylines = bylines_with(@ledger, articles)
  spec spotted_by = bylines
  known = replace(edit @lengths, Lengths.new())
  Classified { kinds, is_weighed, lengths } =
    classify(bylines, @fingerprints, @wordings, @ledger.originals(), known)
  @lengths = lengths
  headlines = headlines_near(bylines[first..], @ledger, @letters)
  keywords = weigh(edit @vocabulary, @letters, bylines, headlines, texts, kinds, is_weighed)
  placing.place_all(edit @ledger, edit @topics, articles, kinds, keywords)
  @weights.append(keywords)
  prove spotted_by == bylines_in(@ledger)
}

fn remember(
  edit fingerprints: List<Fingerprint>,
  edit wordings: List<Wording>,
  texts: [Comparable],
) {
  proved require wordings.size <= fingerprints.size
  claim fingerprints.size == (old fingerprints).size + texts.size
    and wordings.size == fingerprints.size

  fill_in_wordings(edit wordings, fingerprints.size)
  for text in texts {
    body = words.of_normal(text.body)
    fingerprints.push(Fingerprint.of(words.of_normal(text.headline), body))
    wordings.push(Wording.of(body))
  }
}
