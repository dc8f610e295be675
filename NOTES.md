# Notes

## Open questions
- **What is an independent source?** The brief only says that reprints count as one. Here it's an
  outlet that was the first to carry some text in the story, so an outlet counts once however much
  it writes. Agency credits aren't read, so two different dispatches from one agency count twice if
  they first arrive through different outlets.
- **What if an outlet revises an article?** The first version stays, so that the article stays in
  one story, and the run warns about the revision.
- **Are the thresholds right for the real feed?** They were chosen on the 15 hand-written articles in
  samples/ and on generated text, since there was no real feed. Try them on one before editors rely
  on them, because a wrong join or merge can't be undone. They're at the top of src/topics.stet and
  in src/reprints.stet.
- **Should a control character in a headline be printed as it is?** An escape or a line break could
  take over an editor's terminal or forge a line, so text reports spell it out, as `<U+001B>`. Tabs
  and direction marks are printed as they are, and `--json` gives the exact headline.
- **May old articles ever be forgotten?** Nothing is, so that any story can return. Time and memory
  therefore grow with the archive.

## Rules that must always hold
1. Every article belongs to exactly one story. None is lost, and none is filed twice.
2. A story's identifier works forever. After a merge it leads to the successor, which has all of
   its articles.
3. A reprint is in the same story as the text that it copies, and never adds an independent source.
4. A headline is shown with every character that it arrived with.
5. Vowel marks, stretching and letter variants never change how articles are grouped.
6. A batch is filed whole or not at all, even after a crash or beside another run.

## Other rules
- An article is known by its outlet and its id. Outlet names are compared in normalized form.
- One bad line refuses the whole batch, and every bad line is named. Unknown fields are ignored.
- A batch is filed in order of publication. One with nothing new doesn't count as a run.
- Normalizing also unifies presentation forms, digits and Latin case, and drops invisible characters.
- An archive keeps the table of letters that it was made with.
- A reprint comes from another outlet than the text that it copies, at any later time. Two thirds of
  the shorter body's three-word phrases are in the longer, which is at most three times as long. For
  long bodies that's estimated from a sample. A body of under 22 words is compared together with
  its headline, and if the two are still that short they have to be the same.
- Words are compared without prefixes and endings, and weighed by how few articles have them. A
  headline's words count for more, and reprints don't count at all.
- An article joins the story that it's most like, if they share three keywords and their likeness (a
  cosine) is at least 0.25. Otherwise it starts a story.
- A story fades after 72 hours with no article, and then needs a likeness of 0.35 to return. Lists
  measure that from the newest article in the archive, and not from the clock.
- A date in the future is shown as it was sent, but for fading it counts as the time of filing.
- Two stories merge when an article matches both, and their own likeness was already 0.25.
- A report lists a story as merged only if both stories were known before the runs that it covers.
  Within a section, the stories with the most independent sources come first.
- Text reports give times in Dubai time, and JSON gives them in UTC.
