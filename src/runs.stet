// The four kinds of run. Each changes the archive, and returns the report of what it changed.
import ./archive { Archive, Receipt }
import ./batch { Incoming }
import ./ledger { ArticleNumber, Ledger, RunNumber, StoryNumber }
import ./report { Changes, Overview }

// A run as editors count them, from 1.
pub type Run = Int where it >= 1

// The ledger counts from 0.
pub fn number_of(run: Run) -> Int { run - 1 }

// Makes the change, which is the archive's next run, and reports on that run alone.
fn reported<E>(edit archive: Archive, change: fn(edit Archive) fails E) -> Changes {
  this_run = archive.ledger.runs()
  change(edit archive)
  changes_since(archive.ledger, this_run)
}

pub fn changes_since(ledger: Ledger, since: RunNumber) -> Changes {
  claim report.is_report_since(result, ledger, since)

  // It shows each article that was filed or moved, and each merge of stories that editors knew.
  claim every at in 0..ledger.entries.size {
    if report.is_recent(ledger, at, since) { report.shows_article(result, ledger, at, since) }
  } by {
    report.recent_article_is_shown(result, ledger, since, at)
  }

  claim every story in 0..ledger.stories.size {
    if report.is_recent_merge(ledger, story, since) { report.shows_merge(result, ledger, story) }
  } by {
    report.recent_merge_is_shown(result, ledger, since, story)
  }

  Overview.of(ledger).changes(since)
}

pub fn file_batch(edit archive: Archive, articles: [Incoming], now: Moment) -> (Receipt, Changes) {
  spec before = (old archive).ledger
  claim archive.ledger.continues(before) and archive.has_all(articles)
  claim archive.ledger.keeps_partings(before)

  // The report is of this batch alone, and shows each article that was filed under its story.
  claim report.is_report_since(result.1, archive.ledger, before.runs())
  claim every at in before.entries.size..archive.ledger.entries.size {
    report.shows_article(result.1, archive.ledger, at, before.runs())
  }

  // Editors are told of each story that they knew, and that the batch has merged into another.
  claim every story in 0..before.stories.size {
    if before.is_live(story) and not archive.ledger.is_live(story) {
      report.shows_merge(result.1, archive.ledger, story)
    }
  }

  var receipt = Receipt {}
  changes = reported(edit archive, (edit changed) => receipt = changed.file(articles, now))
  (receipt, changes)
}

pub fn merge_stories(edit archive: Archive, one: StoryNumber, other: StoryNumber) -> Changes {
  require one < archive.ledger.stories.size, other < archive.ledger.stories.size

  spec before = (old archive).ledger
  claim archive.ledger.has_united(before, one, other)

  // The report is of this merge alone, and tells of the story that it absorbed.
  claim report.is_report_since(result, archive.ledger, before.runs())
  claim if before.successor(one) != before.successor(other) {
    report.shows_merge(result, archive.ledger, max(before.successor(one), before.successor(other)))
  }

  reported(edit archive, (edit changed) => changed.merge(one, other))
}

pub fn move_articles(edit archive: Archive, named: [ArticleNumber], to: StoryNumber?) -> Changes {
  proved require archive.ledger.has_articles(named)

  spec before = (old archive).ledger
  claim succeeds == before.can_move(named, to)
  claim if succeeds { archive.ledger.has_moved(before, named, to) }

  // The report is of this move alone, and shows each article that it moved under its new story.
  claim if succeeds {
    report.is_report_since(result, archive.ledger, before.runs())
  }

  claim if succeeds and archive.ledger != before {
    every at in 0..before.entries.size {
      if before.is_taken(at, named) {
        report.shows_article(result, archive.ledger, at, before.runs())
      }
    }
  }

  reported(edit archive, (edit changed) => changed.move(named, to))
}

pub fn undo_move(edit archive: Archive, run: Int) -> Changes {
  spec before = (old archive).ledger
  claim succeeds == before.can_undo(run)
  claim if succeeds { archive.ledger.has_undone(before, run) }
  claim archive.ledger.keeps_other_partings(before, run)

  // The report is of this undo alone, and shows each article that went back under its story.
  claim if succeeds {
    report.is_report_since(result, archive.ledger, before.runs())
  }

  claim if succeeds and archive.ledger != before and before.move_in(run) is some(move) {
    every at in 0..before.entries.size {
      if before.goes_back(at, move) {
        report.shows_article(result, archive.ledger, at, before.runs())
      }
    }
  }

  reported(edit archive, (edit changed) => changed.undo(run))
}
