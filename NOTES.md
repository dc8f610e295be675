# Notes

## Open questions
- **What is an independent source?** The brief only says that reprints count as one. Here it's an
  outlet that was the first to carry some text in the story, so an outlet counts once however much
  it writes. Agency credits aren't read, so two different dispatches from one agency count twice if
  they first arrive through different outlets.
- **What if an outlet revises an article?** The first version stays, so that the article stays in
  one story, and the run warns about the revision.

## Rules that must always hold
1. Every article belongs to exactly one story. None is lost, and none is filed twice.
2. A story's identifier works forever. After a merge it leads to the successor, which has all of
   its articles.
3. A reprint is in the same story as the text that it copies, and never adds an independent source.
4. A headline is shown with every character that it arrived with.
5. Vowel marks, stretching and letter variants never change how articles are grouped.
6. A batch is filed whole or not at all, even after a crash or beside another run.
