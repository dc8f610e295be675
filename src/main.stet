// The commands. Each reads its arguments and its input, has the archive loaded or changed, and
// prints what the other modules make.
import cli
import io
import json { Json }
import system
import ./archive { Archive }
import ./batch
import ./layout
import ./ledger { BadMove, BadUndo, Ledger, StoryNumber }
import ./letters { Letters }
import ./lookups { Refused, articles_named, story_named }
import ./report { Changes }
import ./runs
import ./store

// Attaches batches of Arabic articles to continuing stories.
data Options {
  json: Bool,  // print reports and stories as JSON
  ids: Bool,   // show each article's id in text output
  command: Command,
}

type Command =
  | init(archive: cli.File, Table)  // make an empty archive
  | add(archive: cli.File, batch: cli.File?)  // file a batch of articles, given as JSON Lines
  | merge(archive: cli.File, story: Text, other: Text)  // merge two stories by hand
  | move(archive: cli.File, outlet_and_id: Names, Target)  // move articles to another story by hand
  | undo(archive: cli.File, run: Numeral)  // take back the move that was made in that run
  | report(archive: cli.File, Since)  // print the latest run's report again
  | stories(archive: cli.File, Listing)  // list the running stories
  | story(archive: cli.File, identifier: Text)  // print the story that an identifier leads to
  | article(archive: cli.File, outlet: Text, id: Text)  // print the story that an article is in
  | normalize(file: cli.File?, Table)  // print a text in the form in which it's compared

data Table {
  letters: cli.File?,  // a table of letter variants, in place of the standard one
}

type Names = List<Text> where it.size > 0 and it.size % 2 == 0, "needs an id after each outlet"

data Target {
  to: Text?,  // the story to move them to, in place of a new one
}

data Since {
  since: runs.Run?,  // cover this run and all those after it
}

data Listing {
  all: Bool,  // include the stories that have faded
}

// `undo` reads its Run from text, because a number that's too large for an Int is to be refused as
// no such run, and not as a wrong command line.
type Numeral = Text
  where it.bytes.all(c => c.is_digit()) and it.bytes.any(c => c != '0'),
    "must be a whole number from 1 up"

Options is cli.Cli { command as "COMMAND" }
Listing is cli.Cli
Since is cli.Cli { since as "--since RUN" }
Target is cli.Cli { to as "--to STORY" }
Table is cli.Cli { letters as "--letters FILE" }

// Only these four can replace an archive, since `store.create` refuses a name that's taken.
claim never uses files except [files.read, io.save_new, add, merge, move, undo]

fn read_input(file: cli.File?) -> List<u8> { io.reader_or_stdin(file?.path()).read_all() }

fn read_letters(table: Table) -> Letters {
  file = table.letters else return Letters.standard()
  Letters.parse(io.read_text(file.path())) catch letters.BadLine(bad) {
    fail Refused { message: "{file.text()}: line {bad.line_number}: {bad.problem.message}" }
  }
}

fn add(path: Path, file: cli.File?) -> Changes {
  // What's saved keeps all of the articles and identifiers that were just read from the file.
  claim before store.encode(saved) {
    last store.decode returned loaded and saved.ledger.continues(loaded.ledger)
  }

  // It never makes two stories one if they had been parted in the file.
  claim before store.encode(saved) {
    last store.decode returned loaded and saved.ledger.keeps_partings(loaded.ledger)
  }

  // It also has every article that was read from the batch.
  claim before store.encode(saved) { last batch.parse returned sent and saved.has_all(sent) }
  claim never uses files except [files.read, store.change]

  articles = batch.parse(read_input(file)) catch batch.BadLines(bad) {
    for message in bad.messages { warn(message) }
    fail Refused { message: "nothing was filed" }
  }

  now = Clock.now()
  (receipt, changes) =
    store.change(path, (edit archive) => runs.file_batch(edit archive, articles, now))

  if receipt.resent > 0 {
    warn("skipped {receipt.resent.with_noun("article", "articles")} already filed")
  }

  for article in receipt.revisions {
    warn("kept the first version of revised article {article.id} from {article.outlet}")
  }

  changes
}

fn merge(path: Path, one: Str, other: Str) -> Changes {
  // What's saved is what was just read from the file, with these two stories united.
  claim before store.encode(saved) {
    last store.decode returned loaded
      and report.parse_identifier(one) is some(mine)
      and report.parse_identifier(other) is some(theirs)
      and saved.ledger.has_united(loaded.ledger, mine, theirs)
  }

  claim never uses files except [store.change]

  store.change(path, (edit archive) => {
    (mine, theirs) = (story_named(archive.ledger, one), story_named(archive.ledger, other))
    runs.merge_stories(edit archive, mine, theirs)
  })
}

fn move(path: Path, words: Names, target: Target) -> Changes {
  // What's saved is what was just read from the file, with just the articles that were found moved.
  claim before store.encode(saved) {
    last store.decode returned loaded
      and last articles_named returned named
      and last story_wanted returned to
      and saved.ledger.has_moved(loaded.ledger, named, to)
  }

  claim never uses files except [store.change]

  names = words.chunks(2).map(pair => (copy pair[0], copy pair[1]))
  store.change(path, (edit archive) => {
    named = articles_named(archive, names)
    runs.move_articles(edit archive, named, story_wanted(archive.ledger, target))
  })
}

// Returns none for a new story.
fn story_wanted(ledger: Ledger, target: Target) -> StoryNumber? {
  story_named(ledger, try target.to)
}

fn undo(path: Path, digits: Numeral) -> Changes {
  // What's saved is what was just read from the file, with that run's move undone and every other
  // move's parting kept.
  claim before store.encode(saved) {
    last store.decode returned loaded
      and last run_named returned run
      and saved.ledger.has_undone(loaded.ledger, run)
      and saved.ledger.keeps_other_partings(loaded.ledger, run)
  }

  claim never uses files except [store.change]

  store.change(path, (edit archive) => runs.undo_move(edit archive, run_named(digits)))
}

fn run_named(digits: Numeral) -> Int {
  runs.number_of(digits.to_int() else fail BadUndo.no_such_run)
}

fn show<T: Json>(value: T, options: Options, lay_out: fn(T, Bool) -> Text) -> Text {
  if options.json { "{json.encode(value)}\n" } else { lay_out(value, options.ids) }
}

// Returns what to print.
fn run(options: Options) -> Text {
  match options.command {
    :init(path, table) => {
      store.create(path.path(), Archive.new(read_letters(table)))
      ""
    }
    :add(path, file) => show(add(path.path(), file), options, layout.changes)
    :merge(path, one, other) => show(merge(path.path(), one, other), options, layout.changes)
    :move(path, names, target) => show(move(path.path(), names, target), options, layout.changes)
    :undo(path, digits) => show(undo(path.path(), digits), options, layout.changes)
    :report(path, span) =>
      show(lookups.report_since(store.load(path.path()), span.since), options, layout.changes)
    :stories(path, listing) => show(
      lookups.list_stories(store.load(path.path()), listing.all),
      options,
      (list, with_ids) => layout.stories(list, with_ids),
    )
    :story(path, identifier) =>
      show(lookups.find_story(store.load(path.path()), identifier), options, layout.story)
    :article(path, outlet, id) =>
      show(lookups.find_article(store.load(path.path()), outlet, id), options, layout.story)
    :normalize(file, table) => {
      text = read_input(file).into_text() else fail Refused { message: "the text isn't UTF-8" }
      read_letters(table).normalize(text)
    }
  }
}

fn warn(message: Str) { _ = report_error(0, message) }

fn report_error(exit_code: u8, message: Str) -> u8 {
  io.report(exit_code, "threads: {system.unquoted_line(message)}")
}

fn main() -> u8 {
  options = cli.read<Options>("threads") catch e { return cli.report(e) }
  output = run(options) catch e {
    return match e {
      Refused(refused) => report_error(1, refused.message)
      BadMove(reason) => report_error(1, reason.message)
      BadUndo(reason) => report_error(1, reason.message)
      store.Unreadable(reason) => report_error(2, reason.message)
      io.Error(failure) => report_error(2, "{failure}")
    }
  }

  io.with_stdout(print => print(output)) catch e { return report_error(3, "output was lost: {e}") }
  0
}
