# Running Arabic News Threads

`threads` is a command for editors who receive the same Arabic news from dozens of outlets all day.
You give it each new batch of articles. It sorts them into continuing stories by the rare words that
they share, spots reprinted agency copy, and reports which stories are new, growing or merged. It
ignores vowel marks, stretching and letter variants when it compares texts, but shows every headline
as it was sent. Where it gets a story wrong, an editor can correct it.

## Try it
Run these from the top of the project. They build the program, make an *archive*, which is the one file
in which it remembers everything, and file a morning's made-up news there.

    stet build -o out/threads
    out/threads init out/news.archive
    out/threads add out/news.archive samples/1-morning.jsonl

The report begins like this:

    Up to run 1

    NEW
    S1: 4 articles, 2 independent sources
      2026-12-14 06:10 from صوت المرفأ
        حريق في ناقلة نفط قبالة الفجيرة وإجلاء طاقمها
      2026-12-14 06:25 reprint in أخبار الساحل
        عـــاجل: إنقاذُ 24 بحّاراً من ناقلةٍ مشتعلة

S1 is the identifier of a story about a tanker fire. Four outlets have carried it, but two of them only
reprinted the first one's text. The evening's news shows that the tanker caused the oil slick of story
S3, so the two are merged, and asking for S3 prints S1. A week later, S4 returns.

    out/threads add out/news.archive samples/2-evening.jsonl
    out/threads story out/news.archive S3
    out/threads add out/news.archive samples/3-next-week.jsonl

## Batches
A batch has one JSON object on each line, like this:

    {"id":"341","outlet":"نبض المدينة","published":"2026-12-22T15:00:00+04:00","headline":"انقشاع الضباب وعودة رحلات مطار دبي","body":"عادت الرحلات في مطار دبي إلى مواعيدها بعد انقشاع الضباب الكثيف."}

All five fields are strings, and only `body` may be left out. `published` is an RFC 3339 time. Leave a
site's own notices out of the body.

An article is known by its outlet and its id. One that's *resent* is skipped with a warning, so sending
a batch twice is harmless. If it comes again with another text, that's a *revision*. The first version
then stays, and there's a warning too.

## Words used here
- A **run** is one `add`, `merge`, `move` or `undo` that changes the archive. Runs are numbered from 1,
  and a report begins with the latest number. A command that has nothing to change prints "Nothing
  new.", and isn't a run.
- A **reprint** is an article that copies a text that was filed earlier from another outlet. Every other
  article is an **original**. A reprint is always in the same story as its original.
- A **repeat** is an outlet's new article, under a new id, that carries its own earlier text. It counts
  as an original.
- An **independent source** is an outlet that has an original in the story. It counts once, however much
  it writes.
- An **opening** is the start of another article's body, word for word. A feed's **teaser** is one, and
  so is the **flash** that a news agency, or wire, sends before its full **dispatch**. A **roundup** has
  several pieces of news in one article.
- A **fuller copy** is a reprint whose body has over twice the words of its original's, and of any
  earlier fuller copy's.
- **Other news in the same form** is a later event that's written up in nearly the same words as an old
  one, as earthquake notices are.
- An article is **weighed** when its words are scored by their rarity, and added to what its story is
  about.
- A story has **faded** after 72 hours with no article, and until then it's **running**. A faded story
  needs a closer match, and then it has **returned**, under the same identifier.
- When two stories merge, the older identifier stays. That story is the **successor**, and the other has
  been **absorbed**. An absorbed story's identifier leads to its successor.
- Two stories are **parted** once an editor has moved articles from one to the other. No batch merges
  parted stories.

## Commands
| Command | What it does |
|-|-|
| `init ARCHIVE [--letters FILE]` | Makes an empty archive |
| `add ARCHIVE [BATCH]` | Files a batch, from standard input if none is named, and prints the report |
| `merge ARCHIVE S3 S2` | Merges two stories by hand, and prints the report |
| `move ARCHIVE OUTLET ID [OUTLET ID]... [--to S4]` | Moves articles of one story to another, or without `--to` to a new one, and prints the report |
| `undo ARCHIVE RUN` | Takes back the move that was made in that run, and prints the report |
| `report ARCHIVE [--since RUN]` | Prints the latest report again, or one for that run and all after it |
| `stories ARCHIVE [--all]` | Lists the running stories, and with `--all` the faded ones too |
| `story ARCHIVE S3` | Prints the story that an identifier leads to |
| `article ARCHIVE OUTLET ID` | Prints the story that an article is in |
| `normalize [FILE] [--letters FILE]` | Prints a text in the form in which it's compared |

`--json` prints reports and stories as JSON, and `--ids` shows each article's id in text.

The exit code is 1 if the input is refused, and 2 for a wrong command line or a file that can't be used.
It's 3 if the output was lost, or 141 if a pipe was closed early. After either of those two, the batch
or the correction has still been saved, and `report` prints it again.

The table of letter variants is src/letters.txt, and `--letters` takes another in the same format. A
line of it should also have the letters that its own make with a hamza, as the line for ي has ئ. An
archive keeps the table that it was made with. NOTES.md has the exact rules for matching.

## Corrections
`merge` makes two stories one, however unlike they are, and even if they were parted. An article that
would have joined either story then joins the successor. That lasts through later merges, until a move
or an undo changes that story. If the two stories of any correction are already one, it prints "Nothing
new.".

`move` takes articles out of their story, and parts it from the one that they go to.

- It takes an original together with all of its reprints, whichever of them is named. A repeat moves
  only if it's named. Put `--` before the names if an id begins with a dash.
- Afterward both stories are about the articles that they have, and no batch merges them, even through
  a third story, unless the move is undone.
- A move is refused if its articles are in different stories, or if it would leave a story empty.
- In a report, a moved article has `moved from S1: ` before its date, or `moved_from` in JSON. A story
  that only lost articles is in a last section, SHRUNK, or `shrunk` in JSON.

`undo` takes back a move, however many runs have followed. RUN is the number in that move's "Up to
run", and any other kind of run is refused.

- The move's articles go back to the story that they left, or its successor, with any reprints and any
  of their outlets' own repeats that have come since. That story then "began as" its first-filed article.
- Follow-ups stay. So does an article or a repeat that has been moved since, unless that later move was
  undone, so undo a row of moves latest first. If none is left to go back, it prints "Nothing new." and
  the stories stay parted.
- A move whose two stories have been merged can't be undone, and trying prints "Nothing new.". So it
  also stops an earlier move's undo from taking its articles back.
- That move no longer parts the two stories, and the undo doesn't either. Other moves' partings stay.
- If that leaves a story with no articles, as when the move started it, the two are merged, and the
  older identifier stays. If another move has parted the same two, the undo is refused instead. So
  undoing moves in another order than latest first can merge unrelated stories, as the report then says.
- Otherwise it's like a move, in its report and in what both stories are about afterward.

## Size and speed
Each run reads and saves the whole archive, which grows by about 2 KB for an article of 270 words.
With 150,000 articles in it, a batch of 5,000 took 3 seconds and 1.4 GB of memory. It can take
half as long again if the batch has 10,000 reports of one event, or weeks of news whose headlines
share everyday words.

In an archive of that size, a correction took 1.2 to 2.3 seconds. A move out of a story of 60,000
articles took half as long as a batch of 5,000.

## Limits of matching
- A big event is held together by the words that different outlets' headlines share. It can still
  fall apart, once it has about a twentieth of the archive's originals, if its headlines have little
  in common, if one outlet writes all of it, or if its reports are over 72 hours apart. A word that's
  in its bodies and in no headline still comes to look common.
- Different events can be taken for one big event, and run together, if several outlets headline them
  to one formula, which is half of a headline or more. That's likeliest if their bodies are short and
  other news doesn't use the formula's words.
- A new archive doesn't know which words are everyday ones until it has about 15 articles, counting
  the batch that's being filed. Before that, long articles on different things can run together.
- A wire's dispatch joins its own flash if it opens with it word for word, the flash has 12 words or
  more, and they're within 72 hours. Otherwise it's matched by its words, and can start a second
  story. Two of an outlet's articles are also joined if one's whole body is a notice that the other
  begins with.
- An outlet's article is also joined to its own teaser of other news, if it opens with all of that.
- Short notices in one form aren't told apart. With no bodies, a headline about an earthquake in Japan
  can bring back the faded story of one in Iran.
- The words that say nothing are only listed for Arabic, so English articles can run together.
- A date in the future counts as the time of filing. In an archive of old news, one such article makes
  every other story fade, and leave `stories`.
- An outlet that uses an id again loses its new article, which is taken for a revision, with a warning
  and exit code 0. So does one of two outlets whose names are normalized alike, as الرأي and الراي are,
  if they use the same id. Those two also count as one source.
- Stems are found by short lists of prefixes and endings, so سوريا doesn't match سورية, and the name
  علي is left out with the word على.

## Limits of spotting reprints
- A wrong "reprint" can't be corrected, since `move` never parts one from its original.
- A roundup that's filed first takes its pieces as reprints. One that's filed after a piece is that
  piece's reprint, and the other pieces are then matched by their words.
- The first long article after a lone teaser is taken for its full text, even if it's other news with
  the same stock opening. So is a longer teaser, if it has over twice the words and is filed before the
  whole article. Other news that opens with all of that teaser is then still a reprint.
- Over 72 hours apart, a reprint has to share nine tenths of the shorter text's phrases, so that the
  next earthquake notice or official cable isn't taken for the last. Within 72 hours two thirds is
  enough, so news that's written to a formula can still be taken for a reprint. A later article
  in its own words can also still merge the new event's story with the old one.
- Over 72 hours apart, a body of under 60 words is never a reprint of one with over ten words more, or
  the other way round. So a late extract that short is NEW if its story has faded. But one that has
  under 22 words with its headline, or under a third of the old text's, is matched by its words. If it's
  a teaser of other news in that form, it can bring the faded story back, and its full notice with it.
- A paper that reprints a wire's articles can run them into one story, over any length of time, if they
  are mostly one fixed text.
- Formula news that arrives late can join a newer story in the same form. If February's notice is
  filed after August's, August's story counts as running at February's date.
- The opening of another outlet's copy is a reprint if it's word for word, has 12 words or more and
  was published within 72 hours of it. An opening that's shorter, edited, cut inside a word, ends with a
  credit or is later can still count as a source. So can the opening of a reprint, if little of it is in
  the original.
- Two papers that each carry a different part of a dispatch can count as two sources, if they're filed
  before it.
- A reprint only tells its story what the news is about if it's a fuller copy, such as the dispatch
  after a flash. That takes a body with more than twice the words of its original's, and of every
  earlier fuller copy of that original. Details that only a shorter reprint has aren't learned.
- Once an editor has parted a wire's dispatch from its flash, a later copy of the dispatch copies both,
  and goes with the flash, which was filed first. Earlier reprints of the dispatch are the flash's too,
  and stay with it.
- A text may be weighed once for each original. A wire's flash and its own dispatch are two
  originals, so the first reprint of that dispatch is weighed again, as a fuller copy of the flash.

## Archives from earlier versions
An archive that an earlier version saved still opens, but nothing in it is refiled or weighed again.
Once this version has saved it, an earlier one may not be able to read it. If this version made your
archive, you can skip this section.

- **Letters.** An archive keeps the table and the prefixes that it was made with, and isn't made again.
  So an older one may tell the Urdu letters ۓ and ۂ from ي and ه. If its own table replaces ا, ل, و, ب,
  ف or ك, it may miss the prefixes with that letter, and for ا or ل many follow-ups are then NEW.
- **Big events.** Words aren't counted again. If an event fell apart under an earlier version, its words
  still look common.
- **Openings and fuller copies** are only found for articles that were filed by a version with that
  rule. An outlet's own openings are found wherever another outlet's would be. The length of a body that
  was filed before openings were found is estimated from its phrases, and so is that of an article
  that's compared with it.
- **Merges.** After a `merge` that an earlier version made, articles are matched with the successor
  alone, so one that would have joined either story may not join it.
- **Moves.** Articles that were filed before there was a `move` have no saved weights. When a move or an
  undo works out what its two stories are about, such an original is weighed by its headline alone, with
  the words' rarity at that time, and such a reprint isn't weighed, even if it was a fuller copy. So both
  stories forget what those bodies said, and a follow-up that shares little with their headlines can be
  NEW. In made-up news, 77 of 100 follow-ups then found a story of one article, against 99 with saved
  weights, and 99 of 100 found a story of three.
- **Undos.** An earlier version didn't record repeats, or any but the last move of an article. So a
  repeat that it filed stays behind, and of the moves that it made of one article, only the last can be
  undone.

## What's proved
Stet's prover shows that the statements below hold for every input. They're about calls that return, so
they don't rule out a crash. They take as given the jobs under "What's only tested", such as spotting
reprints, reading the command line and writing the file.

**Filing**
- Once a batch is filed, the archive has one version of every article in it: the one that it had
  already, or else one with the batch's earliest date for that outlet and id.
- No article is filed twice. Each one that's added has the headline and the date that were read for
  it, and a filed article is never changed or removed.
- Every article belongs to exactly one story, and no story is empty unless it has been absorbed.
- An identifier is never withdrawn or given out again, and always leads to a story that hasn't been
  merged. A merge keeps the older identifier, brings along all of the other story's articles, and
  moves no others.
- Only `add`, `merge`, `move` and `undo` replace an archive. What `add` saves has every article that
  was read from the batch, and all the articles and identifiers that were there before.
- An article is never matched with a story that has been absorbed.

**Corrections**
- Once a move has parted two stories, no batch makes them or their successors one, unless that move
  has been undone.
- `merge` unites the two stories, and leaves every other article and identifier where it was. The successor
  remembers what each of the two was about. That follow-ups then find it is only tested.
- `move` changes the story of just the named articles, their originals and those originals' reprints.
  Every identifier leads where it did, and a new story gets the next one.
- Given articles and a target that exist, a move is refused just if the articles are in different
  stories, or it would leave a story empty.
- `undo` takes back just the articles that the move took and that are still in the story that it took them
  to, unless a later move has taken them and no undo has taken them back from it. With them go their
  reprints, and the unmoved repeats there that were filed since. Every identifier leads where it did,
  unless the undo empties a story, which unites the two.
- Each undo in a row of moves is allowed, latest first, and puts every article back where it was before
  that move. That's proved if nothing else has been done since the first of them, and tested with
  reprints and repeats arriving between them.
- An undo lifts only its own move's parting, and never unites two stories that another move has parted.
  It's refused just if it would have to, or if the run wasn't a move.
- A move or an undo changes nothing if it's refused, or if its two stories are already one. Nor does
  an undo with no article to take back.
- A story keeps its "began as" headline until a move or an undo takes that article out, and then has
  that of its first-filed article. A story that a move starts, or that an undo returns articles to,
  also begins as its first-filed.

**Reprints**
- Just the articles that are spotted as copies are filed as reprints. Each stays in its original's
  story, and adds no source to any story.
- A copy of a reprint gets that reprint's original. That the two have text in common is only tested.
- A batch leaves an article that's spotted as a repeat of its own outlet's text in that text's story,
  unless it's also taken for other news in the form of an article there.

These three are proved of filing one article. That a whole batch keeps them is only tested.
- A reprint, even a fuller copy, starts and merges no story, and can only change what its original's
  story is about. That just the fuller copies change it is only tested.
- An article that's taken for other news in an old article's form isn't filed under that article's
  story if it has faded, and doesn't merge it with another.
- A repeat always joins the story of the text that it repeats, if that story is still running.

**Spelling**
- Articles are filed in the same order, stories and merges, with the same reprints and sources,
  however they're spelled, so long as their outlets, headlines and bodies have the same normalized
  form. That's proved over any number of batches, but not past a correction. It's tested after a
  `move` or an `undo`, and not after a `merge`.
- Vowel marks, Quranic marks above or below a letter, and stretching never change a text's normalized
  form, with any table. A hamza or a madda isn't such a mark, but part of its letter.
- Nor does swapping letters that the table treats as one. Presentation forms, and a hamza that's typed
  after its letter, are only tested.

**What editors read**
- A report has each story that has changed in exactly one section, and no other story. It's new if
  it began in the report's runs, or else merged if it absorbed a story that editors knew, growing if
  an article of it was filed or moved in them, or shrunk if it lost one.
- A run's own report has every article that it filed or moved, and every known story that it merged
  away. An article names the story that it last left just if the report covers that move.
- Wherever a story is shown, its counts agree with the archive, and each headline is the one that was
  filed. Its sources are the outlets with an article there that wasn't filed as a reprint.
- Looking up any identifier that was given out, or any filed article, gives the whole story that it
  leads to now.
- A text report has each story's counts, and each listed article's headline on a line of its own,
  with every character, unless it has a control character. The rest of the layout is only tested,
  including the order, the dates, the headlines after "began as", the ids and "moved from".

## What's only tested
Tests try these on written and generated cases. A plain model is a slow, simple version of a rule,
which a test compares the program with.

- Which articles and stories belong together is only tested. That includes keeping a big event in one
  story, and other news out of it. Which articles are counted for rarity is compared with a plain
  model.
- Spotting reprints, openings, repeats and other news in the same form is compared with a plain model,
  which has the rules for teasers and roundups too. So is the rule that originals and fuller copies
  are weighed, and no other reprints are.
- Which spellings of an outlet's name are one outlet is only tested. That decides which articles are
  the same, and how many sources a story has.
- Tests check when a story fades, and what it's about after a correction. For a move or an undo, that's
  compared with having the articles join one by one. For a `merge`, follow-ups are tried just before
  and after.
- Tests check that a batch still merges the matches that aren't parted, best first, including the two
  stories of a move that has been undone.
- Tests check that `stories` lists each story once.
- The order of stories, which of them have faded or returned, and the warnings about resent and revised
  articles are compared with plain models.
- Reading the command line is only tested, including which articles, stories and runs it names, and
  which runs `report` covers.
- So are reading batches and tables of letters, writing JSON, spelling out control characters, and
  turning an archive into a file and back.
- Simulated crashes, power cuts and runs at the same time test that a batch or a correction is saved
  whole or not at all.

## What's checked at every run
An archive is refused if its checksum is wrong, or if its articles, stories, moves, fingerprints,
weights and topics don't fit together as the proofs assume. That check doesn't look for an article
that's there twice.

## Working on the code
`stet test` runs the tests. A change has to pass `stet prove --thorough` and then
`stet test --thorough --scripts`. `stet release -o out/threads` makes the build to ship. NOTES.md lists
the rules that must always hold.

| Where | What's there |
|-|-|
| `src/main`, `runs`, `lookups` | The commands, the four kinds of run, and finding what a command names |
| `src/archive`, `archive_*` | Filing a batch, by sifting it, finding its copies and weighing it. Corrections and older archives have a file each too |
| `src/letters`, `words`, `keywords`, `echoes` | Normalizing, stems, and the weights of words |
| `src/reprints`, `openings`, `families`, `lengths` | Comparing two texts, and telling fuller copies |
| `src/topics`, `placing` | Choosing an article's story, and putting it there |
| `src/ledger`, `ledger_*` | The record of which article is in which story, with its moves, undos and partings |
| `src/report`, `layout` | What editors are told, and how it's printed |
| `src/batch`, `store` | Reading a batch, and the archive's file |
| `src/*_rules`, `archive_spelling`, `placing_replay` | What claims are stated in, and proofs. These are kept separate from the code that they check |
| `src/*.tests` | Tests, mostly of the file with the same name. Shared helpers are in fixtures.tests and archive.tests |
| `src/commands/` | Tests of whole commands, with a file for each subject. Their helpers are in src/main.tests |
| `test/` | Scripts that run the built program, and archives that earlier versions saved |
