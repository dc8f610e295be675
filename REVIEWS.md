# Reviews

## 2027-01-07, of 9f3051e
One bug was found, in spotting reprints. None was found in `undo`, or in saving.

### Bug: a roundup makes unrelated news a "reprint", and no editor can take it out
**Input.** In a new archive, add samples/1-morning.jsonl, and then this batch. METRO stands for the
body of article 102 in that sample, and FIRE for the body of 103 in samples/2-evening.jsonl.

    {"id":"r","outlet":"B","published":"2026-12-14T12:00:00+04:00","headline":"أبرز أخبار اليوم","body":"METRO FIRE"}
    {"id":"f","outlet":"C","published":"2026-12-14T13:00:00+04:00","headline":"حريق في مستودع أثاث بعجمان","body":"FIRE"}
    {"id":"g","outlet":"D","published":"2026-12-14T14:00:00+04:00","headline":"حريق في مستودع أثاث بعجمان","body":"FIRE"}

**Right answer.** The Ajman warehouse fire is a NEW story, with `f` as its source and `g` as a reprint,
as it is when `f` is published before the roundup. SPEC.md promises editors a list of new stories, and
the fire has no three-word phrase in common with the Dubai metro article, so it's no reprint of that.
NOTES.md does let `f` count as a copy of the roundup, but no owner would want the outcome, and
README.md's limits don't warn of it.

**What it did.** Nothing is NEW, and there's no warning. The metro story S2 is GROWING, with "4 articles,
1 independent source". In JSON, `f` and `g` both have `"reprint_of":{"outlet":"صوت المرفأ","id":"102"}`.
`move ARCHIVE C f` is refused, since it "would leave the story empty". Once S2 has another article, that
move takes the metro article along, so the two can never be parted.

It also happens in these ways:
- The roundup is published after `f`, but arrives in an earlier batch.
- `f` is B's own article. It then starts S5, but `g`, its word-for-word copy, goes to the metro story,
  and `move ARCHIVE D g --to S5` is refused.
- The roundup is filed first of all. Both pieces are then its reprints, in one story.
- The pieces have 100 to 500 words each. In made-up news, the second story was lost 44 times in 50.

### For the owner to decide
Each of these was seen. They follow the written rules, but could hurt an editor.
1. **A wrong "reprint" can't be corrected.** Two outlets' earthquake notices in one formula, for Iran
   and 30 hours later for Japan, are one text with one source. README.md warns of that, but `move`
   can't part them either.
2. **Undoing two moves can merge unrelated stories.** After the first two samples, run
   `move صوت المرفأ 102 --to S4`, `move منبر الواحة 56` (with the outlets quoted), `undo 3` and `undo 4`.
   The first undo empties S4 and so merges it into S2. The manuscript fair ends up in the metro story,
   and S4 leads there for good. Both reports do say MERGED. This is NOTES.md's first open question.
3. **Two moves of one article can't both be undone.** The second undo prints "Nothing new.", and the
   article stays in the wrong story, which stays parted from its own. This is the third open question.
4. **Rule 7 doesn't reach short notices.** With no bodies, "زلزال بقوة 6 درجات يضرب جنوب اليابان" brings
   back the story of "زلزال بقوة 5 درجات يضرب جنوب إيران" from 25 days before. A full notice that's dated
   months before one that has been filed joins its story too.
5. **An outlet that uses an id again loses its new article.** Other news under that id, 16 days later,
   is taken for a revision. There's a warning, but the report is "Nothing new." and the exit code is 0.
6. **Teasers add sources.** An opening that's cut inside a word, or that ends with "(وكالات)", counts
   as independent.
7. **Limits of matching that README.md names.** 160 reports of one event from one outlet were 160
   stories, against one from 30 outlets. 40 different events under one headline formula were one story.
   So were two of an outlet's articles whose bodies were its paywall notice. Headlines with سوريا and
   سورية started two.

### What else was tried, with no bug found
- 4,500 random batches, moves, merges and undos through the built program, against a separate model of
  where articles go, the partings and the counts. A move and an undo in each of the four older archives.
- 60 kills during an undo, and 16 runs at once, half of them through a symbolic link. Archives that were
  cut short, empty, missing or piped in, and an archive or a report given as a batch.
- Dates from the year 0 to 9999, leap seconds, odd JSON, control characters, presentation forms, outlets'
  spellings, and odd identifiers and run numbers.
- Size: one batch of 100,000 articles took 52 s, and the next 5,000 took 4 s. 100,000 bare headlines of
  everyday words took 76 s. 10,000 articles with one body, or one 40-word header, took about 15 s, which
  is four times as long as 5,000. Three bodies of 500,000 words took 1.5 s.
