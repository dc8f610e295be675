# Notes

## Open questions
- **Should a repeat bring back a faded story, if it's also other news in the form of an article
  there?** Rules 7 and 11 clash on that, and rule 7 wins, so the article is matched by its words
  against the other stories. It can only happen if the text that it repeats was dated in the future,
  since its story is otherwise still running.
- **Does a first batch of under 15 articles have to be kept apart too?** A new archive can't yet tell
  everyday words from rare ones. In made-up news like test/volume.py's, some unrelated articles shared
  a story in 42 of 50 first batches of 5, in 12 of 50 batches of 10, and in none of 15 or 20. Echoes
  don't change that. Mending it would change the weights in every small archive, so it's left.

## Rules that must always hold
1. Every article belongs to exactly one story. None is lost, and none is filed twice.
2. A story's identifier works forever. After a merge it leads to the successor, which has all of
   its articles.
3. A reprint is in the same story as the text that it copies, and never adds an independent source.
4. A headline is shown with every character that it arrived with.
5. Vowel marks, stretching and letter variants never change how articles are grouped.
6. A batch is filed whole or not at all, even after a crash or beside another run.
7. Other news in an old article's form never brings that article's faded story back.
8. An article that only repeats the opening of another outlet's copy, as below, adds no independent
   source, however long that copy is.
9. A fuller copy tells its story what the news is about, and never adds a source or moves an article.
10. Once a text has been weighed for an original, further reprints of it with that original never
    change what a story is about.
11. An article that repeats its own outlet's text, and isn't a reprint, is in the same story as the
    first text that it repeats, unless that would break rule 7.

## Other rules
- An article is known by its outlet and its id. Outlet names are compared in normalized form.
- An independent source is an outlet that was the first to carry some text in the story, so it counts
  once however much it writes. Agency credits aren't read.
- If an outlet revises an article, the first version stays, and the run warns about the revision.
  Of versions in one batch, that's the one that was published first, or in a tie, listed first.
- Nothing is forgotten, so that any story can return.
- One bad line refuses the whole batch, and every bad line is named. Unknown fields, blank lines
  and byte-order marks are ignored.
- A batch is filed in order of publication. One with nothing new doesn't count as a run.
- Normalizing also unifies presentation forms, digits and Latin case, and drops invisible characters.
- An archive keeps the table of letters that it was made with. Prefixes are recognized in that table's
  spelling, except in an archive that was made by a version without this rule.
- An archive whose parts don't fit together is refused, with the message for one that was saved by
  another version.
- A reprint comes from another outlet than the text that it copies, and is the one filed later. If
  it copies several, it goes with the one that was filed first.
- Two texts are the same copy if two thirds of the shorter body's three-word phrases are in the
  longer, which is at most three times as long. If they were published over 72 hours apart, it takes
  nine tenths. For long bodies that's estimated from a sample. A body of under 22 words is compared
  together with its headline, and if the two are still that short they have to be the same.
- Two texts that were published at most 72 hours apart are also the same copy if one body is, word
  for word, the opening or the whole of the other, whatever their headlines. Up to five words at the
  start of each may be passed over. What's left must be 12 words or more, and all of it must match.
  This rule doesn't find articles that were filed by a version without it.
- An article *repeats* an earlier-filed one from the same outlet, published at most 72 hours apart, if
  one body is the opening or the whole of the other, as above. If both bodies have under 12 words,
  the headline and body together must have the same three-word phrases, and at least one word.
  Sharing two thirds of the phrases isn't repeating.
- A repeat is an original. The story of the first article that it repeats takes the place of its best
  match, whatever its words. Another story that it matches is merged with that one, if their own
  likeness was already 0.25.
- Over 72 hours apart, two thirds but not nine tenths is other news in the same form, even from the
  same outlet. Unless it's a reprint of a third article, it's filed as if the other text's story
  weren't there, if that has faded. If that's still running, it's matched as usual.
- A true reprint of one text in a faded story brings the story back, even if it's other news in the
  form of another text there.
- Whether a story has faded is judged at the date of the article that's being filed.
- Words are compared without prefixes and endings, and weighed by how few articles have them. A
  headline's words count for more. Of reprints, only fuller copies count.
- So that a big event's reports don't make its words look common, an *echo* isn't counted for any
  word of a recent headline, or in the total of articles. It's still counted for its other words,
  and a word that's been counted 98 times more than that total has no weight.
  - A recent headline is that of another outlet's original, filed earlier and published at most 72
    hours before or after.
  - An echo has at least half of the words of one such headline, and three or more. Two of them have
    to be in its own headline.
- A reprint is a fuller copy if its body has more than twice as many words as its original's body, and
  as that of every fuller copy of that original that was filed before it. Words are counted as for
  openings, with none passed over. An original that was filed by a version without this rule has no
  fuller copies.
- A fuller copy's headline and body are weighed like those of any article that joins a story. It's
  still shown as a reprint, and merges nothing itself, though a later article may.
- An article joins the story that it's most like, if they share three keywords and their likeness (a
  cosine) is at least 0.25. Otherwise it starts a story.
- A story fades after 72 hours with no article, and then needs a likeness of 0.35 to return. Lists
  measure that from the newest article in the archive, and not from the clock.
- A date in the future is shown as it was sent, but for fading it counts as the time of filing. The
  72 hours between two copies are measured between the dates as they were sent.
- Two stories merge when an article matches both, and their own likeness was already 0.25.
- A report lists a story as merged only if both stories were known before the runs that it covers.
  Within a section, the stories with the most independent sources come first.
- Text reports give times in Dubai time, and JSON gives them in UTC.
- Text reports spell out a control character in a headline, as `<U+001B>`, but not tabs or direction
  marks. `--json` gives the exact headline.
