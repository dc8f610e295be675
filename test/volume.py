#!/usr/bin/env python3
"""Files days of made-up news through $PROGRAM, and compares its stories with the true ones.

    volume.py [DAYS] [ARTICLES_PER_DAY]
"""
import collections, datetime, itertools, json, os, random, subprocess, sys, time

days, per_day = [int(arg) for arg in sys.argv[1:]] or [3, 3000]
rng = random.Random(1)
letters = "تثجحخدذرزسشصضطظعغقكمن"
vocabulary = ["".join(rng.choices(letters, k=rng.randint(4, 7))) for _ in range(200_000)]
zipf = list(itertools.accumulate(1 / rank for rank in range(1, len(vocabulary) + 1)))
stock_phrases = [rng.sample(vocabulary[:500], 6) for _ in range(20)]
outlets = [f"صحيفة {number}" for number in range(60)]


def write(topic, length):
    """One word in seven is about the topic, and the rest are everyday words."""
    words = rng.choices(vocabulary, cum_weights=zipf, k=length)
    for at in range(0, length, 7):
        words[at] = rng.choice(["", "ال", "وال", "بال"]) + rng.choice(topic)
    return words + rng.choice(stock_phrases)


def run(*arguments):
    started = time.time()
    output = subprocess.run([os.environ["PROGRAM"], *arguments], stdout=subprocess.PIPE, check=True)
    print(f"{arguments[0]}: {time.time() - started:.1f} s")
    return output.stdout


topics, truth, headlines, reprints, begun = [], {}, {}, set(), set()
run("init", "news")
for day in range(days):
    originals, dispatch = [], None
    with open("batch", "w", encoding="utf-8") as batch:
        for number in range(per_day):
            id = f"{day}-{number}"
            if dispatch:
                (topic, outlet, body), dispatch = dispatch, None
                reprints.add(id)
            elif originals and rng.random() < 0.4:
                topic, first_outlet, body = rng.choice(originals)
                outlet = rng.choice([other for other in outlets if other != first_outlet])
                trimmed, opening = int(len(body) * rng.uniform(0.6, 1)), rng.randint(12, 40)
                kept = body[: opening if rng.random() < 0.25 else trimmed]
                body = ["وكالات"] + [word[0] + "َـ" + word[1:] for word in kept]
                reprints.add(id)
            else:
                if not topics or rng.random() < 0.35:
                    topics.append(rng.sample(vocabulary[1000:40_000], 25))
                topic = rng.randrange(max(0, len(topics) - 500), len(topics))
                outlet, body = rng.choice(outlets), write(topics[topic], rng.randint(100, 500))
                originals.append((topic, outlet, body))
                if topic not in begun and rng.random() < 0.3:
                    # The story begins with a wire's flash, and the dispatch is the next article.
                    dispatch, outlet, body = originals[-1], "وكالة", body[: rng.randint(12, 20)]
                begun.add(topic)
            truth[id], headlines[id] = topic, " ".join(rng.sample(topics[topic], 6))
            published = datetime.datetime(2020, 1, 1) + datetime.timedelta(days=day + number / per_day)
            article = dict(id=id, outlet=outlet, published=published.isoformat() + "Z",
                           headline=headlines[id], body=" ".join(body))
            print(json.dumps(article, ensure_ascii=False), file=batch)
    run("add", "news", "batch")

run("stories", "news", "--all")
run("story", "news", "S1")
stories = json.loads(run("report", "news", "--since", "1", "--json"))["new"]
items = [item for story in stories for item in story["items"]]
assert sorted(item["id"] for item in items) == sorted(truth), "each article is in exactly one story"
assert all(item["headline"] == headlines[item["id"]] for item in items)
assert {item["id"] for item in items if "reprint_of" in item} == reprints


def pairs(groups):
    return sum(size * (size - 1) // 2 for size in collections.Counter(groups).values())


placed = [(story["story"], truth[item["id"]]) for story in stories for item in story["items"]]
precision = pairs(placed) / pairs(story for story, _ in placed)
recall = pairs(placed) / pairs(topic for _, topic in placed)
print(f"{len(items)} articles, {len(stories)} stories, {os.path.getsize('news') >> 20} MB")
print(f"of pairs of articles, precision is {precision:.4f} and recall is {recall:.4f}")
assert precision > 0.98 and recall > 0.995
