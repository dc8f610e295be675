# Notes

README.md says what the words here mean, and has the rules for corrections and for older archives.

## Rules that must always hold
1. Every article belongs to exactly one story. None is lost or filed twice, and no story is empty.
2. A story's identifier works forever. After a merge it leads to the successor, which has all of
   its articles until an editor moves them. A move never changes where it leads, and nor does an
   undo, unless it empties a story.
3. A reprint is in the same story as the text that it copies, and never adds an independent source.
4. A headline is shown with every character that it arrived with.
5. Vowel marks, stretching and letter variants never change how articles are grouped.
6. A batch or a correction is saved whole or not at all, even after a crash or beside another run.
7. Other news in an old article's form never brings that article's faded story back.
8. An article that only repeats the opening of another outlet's copy, as below, adds no independent
   source, however long that copy is. If that copy is a reprint, the article also has to copy its
   original, or have a quarter in common with it.
9. A fuller copy tells its story what the news is about, and never adds a source or moves an article.
10. Once a text has been weighed for an original, further reprints of it with that original never
    change what a story is about.
11. An article that repeats its own outlet's text, and isn't a reprint, is in the same story as the
    first text that it repeats, unless that would break rule 7 or an editor has moved one of them.
12. Once a move has parted two stories, no batch ever makes them one, unless that move is undone.
13. A move changes the story of just the named articles, their originals and those originals'
    reprints.
14. An undo lifts only its own move's parting.
15. A new reprint has text in common with its own original.
16. An article that would have joined either story just before a `merge` isn't NEW just after it,
    unless rule 7 keeps it out.
17. Undoing a row of moves, latest first, puts every article back. A `merge` of a move's two stories
    ends the row.

## Other rules

### Batches and archives
- One bad line refuses the whole batch, and every bad line is named. Unknown fields, blank lines
  and byte-order marks are ignored.
- A batch is filed in order of publication. Of an article's versions with the same date, the one that's
  listed first is kept.
- Normalizing also unifies presentation forms, digits and Latin case, and drops invisible characters.
  Outlets' names are compared in normalized form, and prefixes are recognized in the table's spelling.
- An archive whose parts don't fit together gets the message for one that was saved by another version.

### Reprints and repeats
- Two texts *share* a fraction if that much of the shorter body's three-word phrases is in the longer,
  which is at most three times as long. For long bodies that's estimated from a sample. A body of under
  22 words is compared together with its headline, and if the two are still that short they have to be
  the same.
- One body *opens* another if it is, word for word, the start or the whole of it, whatever their
  headlines. Up to five words at the start of each may be passed over. What's left must be 12 words or
  more, and all of it must match.
- Two texts that were published at most 72 hours apart are *the same copy* if they share two thirds, or
  if one opens the other. Further apart, they have to share nine tenths, and a body of under 60 words
  is never the same copy as one with over ten words more.
- A reprint goes with the first-filed text from another outlet that's the same copy, and that counts.
  Agency credits aren't read. A text counts unless one of these rules it out:
  - It's a reprint, and the article neither copies its original, from whichever outlet, nor has a quarter
    of the shorter one's phrases in common with that original. The quarter is counted exactly, however
    long either text is, unless one is long and the other has no body or was filed before openings were
    found. Beside a long text, only phrases in a body count.
  - It has *full texts*, and the article has over twice its words but copies none of them, from whichever
    outlet. A text's full texts are its original and that one's fuller copies, if they have over twice
    its words.
- When a body's words are counted, none is passed over, not even a credit.
- An article *repeats* an earlier-filed one from the same outlet, published at most 72 hours apart, if
  one opens the other. If both bodies have under 12 words, the headline and body together must have the
  same three-word phrases, and at least one word. Sharing two thirds isn't repeating.
- Over 72 hours apart, two texts that share two thirds but aren't the same copy are *other news in the
  same form*, even from the same outlet. If the earlier one's story has faded, the later is filed as if
  that story weren't there, and otherwise it's matched as usual. But a reprint of a third text goes with
  that text, even if that brings the same faded story back.

### Weighing words
- A headline's words count for more than a body's. A fuller copy's headline and body are weighed like
  those of any article that joins a story, though it's still shown as a reprint.
- So that a big event's reports don't make its words look common, an *echo* isn't counted for any
  word of a recent headline, or in the total of articles. It's still counted for its other words,
  and a word that's been counted 98 times more than that total has no weight.
  - A recent headline is that of another outlet's original, filed earlier and published at most 72
    hours before or after.
  - An echo has at least half of the words of one such headline, and three or more. Two of them have
    to be in its own headline.

### Choosing a story
- An article joins the story that it's most like, if they share three keywords and their likeness (a
  cosine) is at least 0.25, or 0.35 if the story has faded, however long ago. Otherwise it starts a story.
  For a repeat, the story that now has the first text that it repeats takes the place of its best match.
- Each other story that the article matches is merged with that one, if their own likeness was already
  0.25. They're taken best first, passing over any that's parted from the best or from one that has been
  taken already. A successor inherits its stories' partings.
- Whether a story has faded is judged at the date of the article that's being filed. Lists measure it
  from the newest article in the archive, and not from the clock.
- A date in the future counts as the time of filing only for fading. It's shown as it was sent, and the
  72 hours between two copies are measured between the dates as they were sent.

### Corrections
- After a `merge`, an article's likeness to the successor is the best of three: to the successor, and to
  each of the two stories as it was when merged. Each needs its own three shared keywords. That doesn't
  change the successor's fading, or its likeness to other stories.
- An editor may move any article to a faded story, since rule 7 is only about filing.
- A move to the story that its articles are in prints "Nothing new.", even if it names all of them.
- After a move or an undo, both stories are about their articles, and fade by them, as if those had
  joined one by one in order of filing, weighed as when they were filed.
- An article that an undo has taken back no longer counts as moved by that move, nor by the undo. So an
  earlier move can then take it back, even one whose other articles have gone back already.
- A repeat that goes back with its text brings its own reprints and repeats. One that has been moved
  away doesn't go back, even if it has since been moved or merged back, unless that move was undone.

### Reports
- Within a section, the stories with the most independent sources come first. Articles are listed in
  order of filing.
- A story can be SHRUNK even if the article that it lost had come in the runs that the report covers.
- A story is marked as returned if it had faded by the next of its articles that were filed or moved in
  those runs.
- An absorbed story keeps its "began as" headline, even if that article is moved out of its successor.
- A moved article names the story that it last left by the identifier that that had then. `story` and
  `article` don't mark moved articles.
- Text reports give times in Dubai time, and JSON gives them in UTC. In text, a year has as many
  digits as it needs, and at least four, after a minus sign if it's before the year 0.
- Text reports spell out a control character in a headline, as `<U+001B>`, but not tabs or direction
  marks. `--json` gives the exact headline. In an id, which has to be typed exactly, `--ids` spells
  out tabs too.
