// Finds the stories, articles and runs that an editor names, and refuses any that isn't there.
import ./archive { Archive }
import ./ledger { ArticleNumber, Ledger, StoryNumber }
import ./report { Changes, Overview, Summary }
import ./runs { Run }

// The input was read, but can't be accepted.
pub data Refused { message: Text }

pub fn story_named(ledger: Ledger, identifier: Str) -> StoryNumber {
  number = report.parse_identifier(identifier)
    else fail Refused { message: "a story's identifier looks like S12" }
  if number >= ledger.stories.size { fail Refused { message: "there's no story {identifier}" } }
  number
}

pub fn articles_named(archive: Archive, names: [(Text, Text)]) -> List<ArticleNumber> {
  claim if succeeds { archive.ledger.has_articles(result) }

  var named = List<ArticleNumber>()
  for at, found in archive.find_all(names) {
    named.push(found else fail no_such_article(names[at].0, names[at].1))
  }

  named
}

pub fn find_story(archive: Archive, identifier: Str) -> Summary {
  // Any identifier that was ever given out is found, and gives its successor.
  claim succeeds
    == (report.parse_identifier(identifier) is some(number)
      and number < archive.ledger.stories.size)
  claim if succeeds and report.parse_identifier(identifier) is some(number) {
    report.is_whole_story(result, archive.ledger, archive.ledger.stories[number].leads_to)
  }

  Overview.of(archive.ledger).story(story_named(archive.ledger, identifier))
    else panic("the identifier was given out")
}

pub fn find_article(archive: Archive, outlet: Str, id: Str) -> Summary {
  // An article that's found gives the story that it's in now.
  claim succeeds == (archive.find(outlet, id) is not none)
  claim if succeeds and archive.find(outlet, id) is some(article) {
    report.is_whole_story(result, archive.ledger, archive.ledger.story_of(article))
  }

  article = archive.find(outlet, id) else fail no_such_article(outlet, id)
  Overview.of(archive.ledger).story(archive.ledger.story_of(article))
    else panic("every article has a story")
}

pub fn list_stories(archive: Archive, with_faded: Bool) -> List<Summary> {
  Overview.of(archive.ledger).stories(with_faded)
}

// Reports on that run and all after it, or else on the latest.
pub fn report_since(archive: Archive, since: Run?) -> Changes {
  latest = archive.ledger.runs()
  first = since else max(latest, 1)
  if first > latest + 1 {
    fail Refused { message: "the archive has only {latest.with_noun("run", "runs")}" }
  }

  runs.changes_since(archive.ledger, runs.number_of(first))
}

fn no_such_article(outlet: Str, id: Str) -> Refused {
  Refused { message: "there's no article {id} from {outlet}" }
}
