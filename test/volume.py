#!/usr/bin/env python3
"""Files days of made-up news through $PROGRAM, and compares its stories with the true ones.
Then merges two stories by hand, moves one's articles out again, and undoes that.

    volume.py [DAYS] [ARTICLES_PER_DAY]
"""
import datetime, json, os, subprocess, sys, time
from made_up import Language, outlets, pairs

days, per_day = [int(arg) for arg in sys.argv[1:]] or [3, 3000]
language = Language(seed=1)
rng = language.rng


def run(*arguments):
    started = time.time()
    output = subprocess.run([os.environ["PROGRAM"], *arguments], stdout=subprocess.PIPE, check=True)
    print(f"{arguments[0]}: {time.time() - started:.1f} s")
    return output.stdout


topics, truth, headlines, reprints, begun = [], {}, {}, set(), set()
run("init", "news")
for day in range(days):
    originals, dispatch = [], None
    with open("batch", "w", encoding="utf-8") as batch:
        for number in range(per_day):
            id = f"{day}-{number}"
            if dispatch:
                (topic, outlet, body), dispatch = dispatch, None
                reprints.add(id)
            elif originals and rng.random() < 0.4:
                topic, first_outlet, body = rng.choice(originals)
                outlet = rng.choice([other for other in outlets if other != first_outlet])
                trimmed, opening = int(len(body) * rng.uniform(0.6, 1)), rng.randint(12, 40)
                kept = body[: opening if rng.random() < 0.25 else trimmed]
                body = ["وكالات"] + [word[0] + "َـ" + word[1:] for word in kept]
                reprints.add(id)
            else:
                if not topics or rng.random() < 0.35:
                    topics.append(language.topic())
                topic = rng.randrange(max(0, len(topics) - 500), len(topics))
                outlet, body = rng.choice(outlets), language.body(topics[topic])
                originals.append((topic, outlet, body))
                if topic not in begun and rng.random() < 0.3:
                    # The story begins with a wire's flash, and the dispatch is the next article.
                    dispatch, outlet, body = originals[-1], "وكالة", body[: rng.randint(12, 20)]
                begun.add(topic)
            truth[id], headlines[id] = topic, " ".join(language.headline(topics[topic]))
            published = datetime.datetime(2020, 1, 1) + datetime.timedelta(days=day + number / per_day)
            article = dict(id=id, outlet=outlet, published=published.isoformat() + "Z",
                           headline=headlines[id], body=" ".join(body))
            print(json.dumps(article, ensure_ascii=False), file=batch)
    run("add", "news", "batch")

run("stories", "news", "--all")
run("story", "news", "S1")
stories = json.loads(run("report", "news", "--since", "1", "--json"))["new"]
items = [item for story in stories for item in story["items"]]
assert sorted(item["id"] for item in items) == sorted(truth), "each article is in exactly one story"
assert all(item["headline"] == headlines[item["id"]] for item in items)
assert {item["id"] for item in items if "reprint_of" in item} == reprints

placed = [(story["story"], truth[item["id"]]) for story in stories for item in story["items"]]
precision = pairs(placed) / pairs(story for story, _ in placed)
recall = pairs(placed) / pairs(topic for _, topic in placed)
print(f"{len(items)} articles, {len(stories)} stories, {os.path.getsize('news') >> 20} MB")
print(f"of pairs of articles, precision is {precision:.4f} and recall is {recall:.4f}")
assert precision > 0.98 and recall > 0.995

one, other = sorted(stories[:2], key=lambda story: int(story["story"][1:]))
[merged] = json.loads(run("merge", "news", other["story"], one["story"], "--json"))["merged"]
assert (merged["story"], merged["articles"]) == (one["story"], one["articles"] + other["articles"])

names = [name for item in other["items"] if "reprint_of" not in item for name in (item["outlet"], item["id"])]
changes = json.loads(run("move", "news", *names, "--json"))
[moved], [left] = changes["new"], changes["shrunk"]
assert moved["items"] == [dict(item, moved_from=one["story"]) for item in other["items"]]
assert (left["story"], left["articles"], left["sources"]) == (one["story"], one["articles"], one["sources"])

undone = json.loads(run("undo", "news", str(changes["latest_run"]), "--json"))
[back] = undone["merged"]
assert back["items"] == [dict(item, moved_from=moved["story"]) for item in other["items"]]
assert (back["story"], back["articles"], back["sources"]) == (merged["story"], merged["articles"], merged["sources"])
assert [story["story"] for story in back["absorbed"]] == [moved["story"]]
