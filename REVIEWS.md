# Reviews

## 2027-01-07, of 9f3051e
One bug was found, in spotting reprints. None was found in `undo`, or in saving.

### Bug: a roundup makes unrelated news a "reprint", and no editor can take it out
**Input.** In a new archive, add samples/1-morning.jsonl, and then this batch. METRO stands for the
body of article 102 in that sample, and FIRE for the body of 103 in samples/2-evening.jsonl.

    {"id":"r","outlet":"B","published":"2026-12-14T12:00:00+04:00","headline":"أبرز أخبار اليوم","body":"METRO FIRE"}
    {"id":"f","outlet":"C","published":"2026-12-14T13:00:00+04:00","headline":"حريق في مستودع أثاث بعجمان","body":"FIRE"}
    {"id":"g","outlet":"D","published":"2026-12-14T14:00:00+04:00","headline":"حريق في مستودع أثاث بعجمان","body":"FIRE"}

**Right answer.** The Ajman warehouse fire is a NEW story, with `f` as its source and `g` as a reprint,
as it is when `f` is published before the roundup. SPEC.md promises editors a list of new stories, and
the fire has no three-word phrase in common with the Dubai metro article, so it's no reprint of that.
NOTES.md does let `f` count as a copy of the roundup, but no owner would want the outcome, and
README.md's limits don't warn of it.

**What it did.** Nothing is NEW, and there's no warning. The metro story S2 is GROWING, with "4 articles,
1 independent source". In JSON, `f` and `g` both have `"reprint_of":{"outlet":"صوت المرفأ","id":"102"}`.
`move ARCHIVE C f` is refused, since it "would leave the story empty". Once S2 has another article, that
move takes the metro article along, so the two can never be parted.

It also happens in these ways:
- The roundup is published after `f`, but arrives in an earlier batch.
- `f` is B's own article. It then starts S5, but `g`, its word-for-word copy, goes to the metro story,
  and `move ARCHIVE D g --to S5` is refused.
- The roundup is filed first of all. Both pieces are then its reprints, in one story.
- The pieces have 100 to 500 words each. In made-up news, the second story was lost 44 times in 50.

### For the owner to decide
Each of these was seen. They follow the written rules, but could hurt an editor.
1. **A wrong "reprint" can't be corrected.** Two outlets' earthquake notices in one formula, for Iran
   and 30 hours later for Japan, are one text with one source. README.md warns of that, but `move`
   can't part them either.
2. **Undoing two moves can merge unrelated stories.** After the first two samples, run
   `move صوت المرفأ 102 --to S4`, `move منبر الواحة 56` (with the outlets quoted), `undo 3` and `undo 4`.
   The first undo empties S4 and so merges it into S2. The manuscript fair ends up in the metro story,
   and S4 leads there for good. Both reports do say MERGED. This is NOTES.md's first open question.
3. **Two moves of one article can't both be undone.** The second undo prints "Nothing new.", and the
   article stays in the wrong story, which stays parted from its own. This is the third open question.
4. **Rule 7 doesn't reach short notices.** With no bodies, "زلزال بقوة 6 درجات يضرب جنوب اليابان" brings
   back the story of "زلزال بقوة 5 درجات يضرب جنوب إيران" from 25 days before. A full notice that's dated
   months before one that has been filed joins its story too.
5. **An outlet that uses an id again loses its new article.** Other news under that id, 16 days later,
   is taken for a revision. There's a warning, but the report is "Nothing new." and the exit code is 0.
6. **Teasers add sources.** An opening that's cut inside a word, or that ends with "(وكالات)", counts
   as independent.
7. **Limits of matching that README.md names.** 160 reports of one event from one outlet were 160
   stories, against one from 30 outlets. 40 different events under one headline formula were one story.
   So were two of an outlet's articles whose bodies were its paywall notice. Headlines with سوريا and
   سورية started two.

### What else was tried, with no bug found
- 4,500 random batches, moves, merges and undos through the built program, against a separate model of
  where articles go, the partings and the counts. A move and an undo in each of the four older archives.
- 60 kills during an undo, and 16 runs at once, half of them through a symbolic link. Archives that were
  cut short, empty, missing or piped in, and an archive or a report given as a batch.
- Dates from the year 0 to 9999, leap seconds, odd JSON, control characters, presentation forms, outlets'
  spellings, and odd identifiers and run numbers.
- Size: one batch of 100,000 articles took 52 s, and the next 5,000 took 4 s. 100,000 bare headlines of
  everyday words took 76 s. 10,000 articles with one body, or one 40-word header, took about 15 s, which
  is four times as long as 5,000. Three bodies of 500,000 words took 1.5 s.

## 2027-01-07, of 9a2251e
This looked where the review above didn't: at teasers, at what follows a `merge`, and at full disks and
large files. Three bugs were found. The roundup's wasn't tried again, and the code hasn't changed.

### Bug 1: one teaser makes all articles that open with the same title "reprints"
**Input.** Add this batch to a new archive. METRO and FAIR stand for the bodies of articles 102 and 56
in samples/1-morning.jsonl, and TITLE for

    صاحب السمو الشيخ محمد بن راشد آل مكتوم نائب رئيس الدولة رئيس مجلس الوزراء حاكم دبي رعاه الله

`t` is the opening of `m`, as a feed would send it if it cut bodies at about 100 characters.

    {"id":"m","outlet":"A","published":"2026-12-23T08:00:00+04:00","headline":"تدشين خط المترو","body":"افتتح TITLE METRO"}
    {"id":"t","outlet":"B","published":"2026-12-23T09:00:00+04:00","headline":"تدشين خط المترو","body":"افتتح TITLE..."}
    {"id":"k","outlet":"C","published":"2026-12-23T10:00:00+04:00","headline":"معرض للمخطوطات","body":"زار TITLE FAIR"}

**Right answer.** `k` is an original and a source, as it is without `t`, when `move ARCHIVE C k` also
works. It's other news, and all that it takes from `m` or `t` is the title. README.md only warns of
this for two articles of one outlet.

**What it did.** S1 has "3 articles, 1 independent source", and `k` is a reprint of `m`, with no warning.
The move is refused. In an archive of 3,000 made-up articles, 50 unrelated ones of 100 to 500 words that
opened with the title were 50 NEW stories. With one teaser of 13, 15 or 19 words, they were one story.

### Bug 2: a teaser brings back a faded story with other news in its form, against rule 7
**Input.** FORM stands for

    أعلن المركز الوطني للأرصاد في بيان صدر عنه صباح اليوم أن محطات الشبكة الوطنية لرصد الزلازل التابعة له في مختلف مناطق الدولة سجلت زلزالاً

Add the first line to a new archive, and then the other two.

    {"id":"feb","outlet":"A","published":"2026-02-01T08:00:00+04:00","headline":"زلزال في إيران","body":"FORM بقوة 5 درجات في جنوب إيران قرب شيراز، ولم يشعر به السكان وليس له أي تأثير."}
    {"id":"t","outlet":"B","published":"2026-08-01T07:55:00+04:00","headline":"زلزال في اليابان","body":"FORM..."}
    {"id":"aug","outlet":"A","published":"2026-08-01T08:00:00+04:00","headline":"زلزال في اليابان","body":"FORM بقوة 7 درجات في غرب اليابان قرب أوساكا، ولم يشعر به السكان وليس له أي تأثير."}

**Right answer.** Japan's earthquake is NEW, as it is without `t`. Rule 7 in NOTES.md says that other news
in an old form never brings the faded story back. The lesser rules there let a true reprint do so, but
neither of these is February's news.

**What it did.** Nothing is NEW. Iran's story has "returned", with `t` and the full notice `aug` both as
reprints of `feb`, and `move ARCHIVE B t` is refused. If `t` is published at 09:00 instead, `aug` is
NEW, but its own teaser still brings Iran's story back.

### Bug 3: after a `merge`, follow-ups of the smaller story are NEW
**Input.** After the first two samples, run `merge ARCHIVE S1 S6`, which puts the rise in oil prices with
the tanker fire. Then add

    {"id":"z","outlet":"Z","published":"2026-12-14T20:00:00+04:00","headline":"أسعار النفط تواصل الارتفاع","body":"واصلت أسعار النفط ارتفاعها مع تراجع المخزونات، وصعد خام برنت قبل اجتماع أوبك."}

**Right answer.** S1 grows. Without the merge `z` joins S6, and S6 now leads to S1. README.md says that
a corrected story is about the articles that it has, and that "`merge` forgets nothing".

**What it did.** `z` is NEW, as S7. After `merge ARCHIVE S1 S7`, another follow-up was NEW as S8. In made-up
news, 38 to 40 of 40 follow-ups found a story of one article. Once that was merged into a story of two
articles, 13 did, and into one of three or more, at most 1. For three articles merged into ten, 19 to 27 did.

### For the owner to decide
Each of these was seen, and follows the written rules.
1. **One paper that reprints a wire runs the wire's articles together, for any length of time.** A wire
   sent 100 different daily articles, each three quarters a fixed text, and they were 100 stories. With
   a paper reprinting each, they were one, and day 100's was a reprint of the wire's own on day 1.
2. **Two outlets can be taken for one.** Jordan's الرأي and Kuwait's الراي have one normalized name. When
   both used the id 500, the second article was dropped as a revision, with a warning and exit code 0.
3. **Agency copy can count as two sources.** Two papers each carry a different part of a dispatch, of just
   over half. That's one source if the earlier dispatch is in their batch, and two if it arrives later.
4. **One date in the future can empty `stories`.** After the three samples, which were over two weeks
   old, one article dated a year ahead was the only running story. That matters when loading old news.
5. **English articles run together.** After the samples, one on interest rates and one on a falcon
   festival were one story.

### What else was tried, with no bug found
- A save that fails partway, by a limit on file size, exits 2 and leaves the archive as it was. With
  output to a full disk, the batch is saved and the exit code is 3. The archive keeps its permissions.
- An archive of 2.25 GB, made of very long headlines, was saved and read back.
- Batches with Windows line ends, in UTF-16, cut short, or with half an emoji. A folder or a closed input
  as a batch, and `--since` at and past its ends.
