# Running Arabic News Threads

`threads` attaches each new batch of Arabic articles to continuing stories. SPEC.md has the brief.
