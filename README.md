# Running Arabic News Threads

`threads` attaches each new batch of Arabic articles to continuing stories, spots reprinted agency
copy, and tells editors which stories are new, growing or merged. A story keeps its identifier when
it fades and returns, and after a merge the identifier leads to its successor.

Build it with `stet release -o out/threads`, and try it on the made-up news in samples/:

    out/threads init news.archive
    out/threads add news.archive samples/1-morning.jsonl
    out/threads add news.archive samples/2-evening.jsonl    # S3 merges into S1
    out/threads add news.archive samples/3-next-week.jsonl  # S4 returns
    out/threads story news.archive S3                       # prints S1

The first report begins:

    Up to run 1

    NEW
    S1: 4 articles, 2 independent sources
      2026-12-14 06:10 from صوت المرفأ
        حريق في ناقلة نفط قبالة الفجيرة وإجلاء طاقمها
      2026-12-14 06:25 reprint in أخبار الساحل
        عـــاجل: إنقاذُ 24 بحّاراً من ناقلةٍ مشتعلة

| Command | What it does |
|-|-|
| `init ARCHIVE [--letters FILE]` | Makes an empty archive, which is one file |
| `add ARCHIVE [BATCH]` | Files a batch, from standard input if none is named, and prints the report |
| `report ARCHIVE [--since RUN]` | Prints the latest report again, or one for that run and all after it |
| `stories ARCHIVE [--all]` | Lists the running stories, and with `--all` the faded ones too |
| `story ARCHIVE S3` | Prints the story that an identifier leads to |
| `article ARCHIVE OUTLET ID` | Prints the story that an article is in |
| `normalize [FILE] [--letters FILE]` | Prints a text in the form in which it's compared |

`--json` prints reports and stories as JSON. The exit code is 1 if the input is refused, 2 for a
wrong command line or a file that can't be used, and 3 if the output was lost.

A batch has one JSON object on each line, with the strings `id`, `outlet`, `published` (RFC 3339),
`headline` and, if there is one, `body`. Leave a site's own notices out of the body. Sending a batch
twice is harmless. The table of letter variants is src/letters.txt, and `--letters` takes another in
the same format. NOTES.md has the rules for matching.

Each run reads and saves the whole archive, which grows by about 2 KB for an article of 270 words.
With 150,000 articles in it, a batch of 5,000 took 3 seconds and 1.3 GB of memory.

## Limits of spotting reprints
- Over 72 hours apart, a reprint has to share nine tenths of the shorter text's phrases, so that the
  next earthquake notice or official cable isn't taken for the last. Within 72 hours two thirds is
  enough, so news that's written to a formula can still be taken for a reprint. A later article
  in its own words can also still merge the new event's story with the old one.
- Formula news that arrives late can join a newer story in the same form. If February's notice is
  filed after August's, August's story counts as running at February's date.
- The opening of another outlet's copy is a reprint if it's word for word, has 12 words or more and
  was published within 72 hours of it. An opening that's shorter, edited or later can still count as
  a source.
- A reprint only tells its story what the news is about if it's a fuller copy, such as the dispatch
  after a flash. That takes a body with more than twice the words of its original's, and of every
  earlier fuller copy of that original. Details that only a shorter reprint has aren't learned.

An archive from before these rules still opens, and nothing in it is refiled or weighed again.
Openings and fuller copies are only found for articles that were filed by a version with that rule.
Once an archive has been added to, an older version can't read it.

## What's proved
- Once a batch is filed, the archive has every article in it, or an earlier version with the same
  outlet and id. Each one that's added has the headline that was read for it, and a filed article is
  never changed or removed.
- Every article belongs to exactly one story.
- An identifier is never withdrawn or given out again, and always leads to a story that hasn't been
  merged. A merge keeps the older identifier, brings along all of the other story's articles, and
  moves no others.
- An article that's taken for a reprint stays in its original's story, and adds no source to any
  story. Spotting reprints is only tested.
- Filing a reprint, even a fuller copy, starts and merges no story. It can only change what its
  original's story is about, and changes nothing of that unless it was given keywords. That just the
  fuller copies are given them is only tested.
- An article that's taken for other news in an old article's form isn't filed under that article's
  story if it has faded, and doesn't merge it with another. Spotting such news, keeping track of when
  a story fades, and never matching a story that has been absorbed are only tested.

## What's only tested
- Normalizing, and which articles and stories are judged to belong together.
- Spotting reprints, openings and other news in the same form, which is compared with a plain model.
- That originals and fuller copies are weighed and no other reprints are, which is also compared with
  a plain model.
- That an article which is sent again isn't filed twice.
- Reading batches and printing reports, including that a headline is shown with every character.
- That a batch is saved whole or not at all, through crashes, power cuts and runs at the same time.

A checksum on the archive is checked at every run.
