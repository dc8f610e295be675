# Notes

## Open questions
- **Is a late teaser other news in the same form if it's very short, or under a third of the old text?**
  No. "Share two thirds" is read as in the rule for copies, which needs 22 words with the headline, and
  another text that's at most three times as long. Without those, any follow-up that quotes a bare
  headline would be kept from its faded story. So such a teaser is matched by its words, and can still
  bring a faded story back, and its full notice with it.
- **Can a teaser be a shorter teaser's full text?** Yes, as the rule is written, if it's over twice as
  long and is the original or a fuller copy. If both are all stock words, other news that opens with
  those is then still a reprint. Asking for a copy of the longest full text would stop that.
- **Does rule 17 hold once an editor has merged the two stories of a later move?** No, a `merge` ends the
  row. Undoing that move still prints "Nothing new.", so its articles still count as moved by it, and an
  earlier move's undo leaves them.

## Rules that must always hold
1. Every article belongs to exactly one story. None is lost or filed twice, and no story is empty.
2. A story's identifier works forever. After a merge it leads to the successor, which has all of
   its articles until an editor moves them. A move never changes where it leads, and nor does an
   undo, unless it empties a story.
3. A reprint is in the same story as the text that it copies, and never adds an independent source.
4. A headline is shown with every character that it arrived with.
5. Vowel marks, stretching and letter variants never change how articles are grouped.
6. A batch or a correction is saved whole or not at all, even after a crash or beside another run.
7. Other news in an old article's form never brings that article's faded story back.
8. An article that only repeats the opening of another outlet's copy, as below, adds no independent
   source, however long that copy is. If that copy is a reprint, the article also has to copy its
   original, or share a quarter with it.
9. A fuller copy tells its story what the news is about, and never adds a source or moves an article.
10. Once a text has been weighed for an original, further reprints of it with that original never
    change what a story is about.
11. An article that repeats its own outlet's text, and isn't a reprint, is in the same story as the
    first text that it repeats, unless that would break rule 7 or an editor has moved one of them.
12. Once a move has parted two stories, no batch ever makes them one, unless that move is undone.
13. A move changes the story of just the named articles, their originals and those originals'
    reprints.
14. An undo lifts only its own move's parting.
15. A new reprint has text in common with its own original.
16. An article that would have joined either story just before a `merge` isn't NEW just after it,
    unless rule 7 keeps it out.
17. Undoing a row of moves, latest first, puts every article back.

## Other rules
- An article is known by its outlet and its id. Outlet names are compared in normalized form.
- An independent source is an outlet that was the first to carry some text in the story, so it counts
  once however much it writes. Agency credits aren't read.
- If an outlet revises an article, the first version stays, and the run warns about the revision.
  Of versions in one batch, that's the one that was published first, or in a tie, listed first.
- Nothing is forgotten, so that any story can return.
- One bad line refuses the whole batch, and every bad line is named. Unknown fields, blank lines
  and byte-order marks are ignored.
- A batch is filed in order of publication. One with nothing new doesn't count as a run.
- Normalizing also unifies presentation forms, digits and Latin case, and drops invisible characters.
- An archive keeps the table of letters that it was made with. Prefixes are recognized in that table's
  spelling, except in an archive that was made by a version without this rule.
- An archive whose parts don't fit together is refused, with the message for one that was saved by
  another version.
- A reprint comes from another outlet than the text that it copies, and is the one filed later. If
  it copies several, it goes with the one that was filed first, passing over any match that doesn't
  count.
- Two texts are the same copy if two thirds of the shorter body's three-word phrases are in the
  longer, which is at most three times as long. If they were published over 72 hours apart, it takes
  nine tenths. For long bodies that's estimated from a sample. A body of under 22 words is compared
  together with its headline, and if the two are still that short they have to be the same.
- Over 72 hours apart, a body of under 60 words is never the same copy as one with over ten words more.
- Two texts that were published at most 72 hours apart are also the same copy if one body is, word
  for word, the opening or the whole of the other, whatever their headlines. Up to five words at the
  start of each may be passed over. What's left must be 12 words or more, and all of it must match.
  This rule doesn't find articles that were filed by a version without it.
- Copying a reprint counts only if the article also copies its original, from whichever outlet, or
  shares with that original a quarter of the shorter one's phrases. That's so for openings too. The
  quarter is counted exactly, however long either text is, unless one is long and the other has no body
  or was filed before openings were found. Beside a long text, only phrases in a body are shared.
- Among an original and its reprints, a text's *full texts* are the original and any fuller copies, if
  they have over twice its words. Once it has one, copying it makes an article of over twice its words
  a reprint only if that article copies a full text too, from whichever outlet.
- The words of a body that was filed before openings were found are estimated from its phrases, and so
  are those of an article that's compared with it.
- An article *repeats* an earlier-filed one from the same outlet, published at most 72 hours apart, if
  one body is the opening or the whole of the other, as above. If both bodies have under 12 words,
  the headline and body together must have the same three-word phrases, and at least one word.
  Sharing two thirds of the phrases isn't repeating.
- A repeat is an original. The story of the first article that it repeats takes the place of its best
  match, whatever its words. Another story that it matches is merged with that one, if their own
  likeness was already 0.25.
- Over 72 hours apart, two texts that share two thirds, as above, but aren't the same copy are other news
  in the same form, even from the same outlet. Unless the later is a reprint of a third article, it's
  filed as if the other text's story weren't there, if that has faded. If that's still running, it's
  matched as usual.
- A true reprint of one text in a faded story brings the story back, even if it's other news in the
  form of another text there.
- Whether a story has faded is judged at the date of the article that's being filed.
- Words are compared without prefixes and endings, and weighed by how few articles have them. A
  headline's words count for more. Of reprints, only fuller copies count.
- So that a big event's reports don't make its words look common, an *echo* isn't counted for any
  word of a recent headline, or in the total of articles. It's still counted for its other words,
  and a word that's been counted 98 times more than that total has no weight.
  - A recent headline is that of another outlet's original, filed earlier and published at most 72
    hours before or after.
  - An echo has at least half of the words of one such headline, and three or more. Two of them have
    to be in its own headline.
- A reprint is a fuller copy if its body has more than twice as many words as its original's body, and
  as that of every fuller copy of that original that was filed before it. Words are counted as for
  openings, with none passed over. An original that was filed by a version without this rule has no
  fuller copies.
- A fuller copy's headline and body are weighed like those of any article that joins a story. It's
  still shown as a reprint, and merges nothing itself, though a later article may.
- An article joins the story that it's most like, if they share three keywords and their likeness (a
  cosine) is at least 0.25. Otherwise it starts a story.
- A story fades after 72 hours with no article, and then needs a likeness of 0.35 to return. Lists
  measure that from the newest article in the archive, and not from the clock.
- A date in the future is shown as it was sent, but for fading it counts as the time of filing. The
  72 hours between two copies are measured between the dates as they were sent.
- A batch merges two stories when an article matches both, and their own likeness was already 0.25.
- Rule 7 is about how articles are filed. An editor may move any article to a faded story.
- `merge` joins two stories as a batch would, whatever their likeness, and even if they were parted.
- After a `merge`, an article's likeness to the successor is the best of three: to the successor, and to
  each of the two stories as it was when merged. Each needs its own three shared keywords. That lasts
  through later merges of either kind, until a move or an undo works the story out again. It doesn't
  change the successor's fading or its likeness to other stories, and isn't so of a `merge` that was
  made by a version without this rule.
- `move` takes an original together with all of its reprints, whichever of them is named. A repeat
  moves only if it's named. Later reprints and repeats go where their text now is.
- After a move, both stories are about the articles that they have, and fade by them, as if those had
  joined one by one in order of filing, weighed as when they were filed.
- A story "began as" the same headline until that article is moved out. Then, and for a story that a
  move starts or an undo returns articles to, it's that of its first-filed article. An absorbed story
  keeps its headline, even if that article is moved out of its successor.
- A move parts the two stories, and a successor inherits its stories' partings. An article still joins
  its best match. Its other matches are merged best first, passing over any that's parted from the
  best or from one that has been taken already.
- A correction is a run, unless its two stories are already one. That's so even if it names every
  article of the story, but articles of different stories are always refused.
- `undo` takes back the articles that a move was the last to move, with all of their reprints, to the
  story that they left or its successor. That move then parts nothing, and nor does the undo. In all
  else, what's said here of a move holds for an undo.
- An article that an undo has taken back no longer counts as moved by that move, nor by the undo. So an
  earlier move can then take it back, even one whose other articles have gone back already. Of the moves
  that a version without this rule made of an article, only the last is known.
- A repeat that has joined since a move goes back with the text that it repeats, with its own reprints
  and repeats, unless it has been moved away, even if it has since been moved or merged back. An undone
  move doesn't count. A repeat that was filed by a version without this rule stays.
- If an undo takes all of a story's articles, it also merges the two, and the older identifier stays. If
  another move has parted the same two, it's refused instead, with exit 1.
- An undo with no article left to take back isn't a run, and leaves the move's parting in place.
- In a report, an article is *recent* if it was filed or moved in the runs that it covers. Articles are
  listed in order of filing. A moved one names the story that it last left, by the identifier that
  that had then. `story` and `article` don't mark moved articles.
- A story is NEW if it began in those runs. Otherwise it's MERGED if it absorbed a story that was known
  before them, or else GROWING if it has a recent article, or else SHRUNK if it lost one in those runs,
  even one that it had gained in them. Within a section, those with the most independent sources come
  first.
- A story has *returned* if it had faded by the next of its recent articles, which may be a moved one.
- Text reports give times in Dubai time, and JSON gives them in UTC. In text, a year has as many
  digits as it needs, and at least four, after a minus sign if it's before the year 0.
- Text reports spell out a control character in a headline, as `<U+001B>`, but not tabs or direction
  marks. `--json` gives the exact headline. In an id, which has to be typed exactly, `--ids` spells
  out tabs too.
