#!/usr/bin/env python3
"""Files one big event among other made-up news through $PROGRAM, and checks that it's one story.

    big_event.py [TIMES_AS_MANY_DRAWS]
"""
import collections, datetime, json, os, subprocess, sys
from made_up import Language, outlets, pairs

[thoroughness] = [int(arg) for arg in sys.argv[1:]] or [1]
language = Language(seed=2)
rng = language.rng
EVENT = 0


def run(*arguments, input=""):
    command = [os.environ["PROGRAM"], *arguments]
    return subprocess.run(command, input=input.encode(), stdout=subprocess.PIPE, check=True).stdout


def other_news(count):
    """Returns the topic of each article. As in volume.py, a topic has about three."""
    truth, newest = [], 0
    for _ in range(count):
        if not truth or rng.random() < 0.35:
            newest += 1
        truth.append(rng.randint(max(1, newest - 499), newest))
    return truth


def among(reports, others):
    """Spreads the event's reports through the other news."""
    truth = other_news(others)
    for _ in range(reports):
        truth.insert(rng.randint(0, len(truth)), EVENT)
    return truth


def file(truth, batch_sizes, more_headline=list):
    """Writes a day's articles on these topics, files them in a new archive, and returns their stories.

    The last batch size is used until no articles are left. `more_headline` adds words to a headline.
    """
    topics, lines = collections.defaultdict(language.topic), []
    for number, topic in enumerate(truth):
        published = datetime.datetime(2020, 1, 1) + datetime.timedelta(days=number / len(truth))
        headline = language.headline(topics[topic]) + more_headline()
        article = dict(id=str(number), outlet=rng.choice(outlets), published=published.isoformat() + "Z",
                       headline=" ".join(headline), body=" ".join(language.body(topics[topic])))
        lines.append(json.dumps(article, ensure_ascii=False))

    run("init", "news")
    while lines:
        size, batch_sizes = batch_sizes[0], batch_sizes[1:] or batch_sizes
        run("add", "news", input="\n".join(lines[:size]))
        del lines[:size]
    stories = json.loads(run("report", "news", "--since", "1", "--json"))["new"]
    os.remove("news")
    story_of = {int(item["id"]): story["story"] for story in stories for item in story["items"]}
    return [story_of[number] for number in range(len(truth))]


failures = []


def check(name, holds, figures):
    print(f"{name}: {figures}")
    if not holds:
        failures.append(name)


def check_event(name, truth, batch_sizes, more_headline=list):
    placed = list(zip(file(truth, batch_sizes, more_headline), truth))
    stories = collections.Counter(story for story, topic in placed if topic == EVENT)
    [(main, together)] = stories.most_common(1)
    others = [(story, topic) for story, topic in placed if topic != EVENT]
    drawn_in = sum(story == main for story, _ in others)
    mixed_up = pairs(story for story, _ in others) - pairs(others)
    check(name, 10 * together >= 9 * truth.count(EVENT) and drawn_in == 0 and 50 * mixed_up <= pairs(others),
          f"{together} together, {drawn_in} others drawn in, {mixed_up} pairs of others mixed up")


for reports, others, draws in [(40, 0, 10), (40, 10, 5), (40, 300, 5), (640, 100, 1), (160, 3000, 2),
                               (640, 10_000, 1)]:
    name, total = f"{reports} beside {others}", reports + others
    for _ in range(draws * thoroughness):
        check_event(f"{name}, in one batch", among(reports, others), [total])
        check_event(f"{name}, in many", among(reports, others), [max(others // 10, 30), total // 10])

for _ in range(3 * thoroughness):
    check_event("40 one at a time", [EVENT] * 40, [1])
    check_event("40 one at a time, after 300", other_news(300) + [EVENT] * 40, [300, 1])
    check_event("40 before 300", [EVENT] * 40 + other_news(300), [40, 20])

    # Real headlines have everyday words too, which the event mustn't make look rare.
    check_event("640 beside 100, with everyday words in headlines", among(640, 100), [740],
                lambda: language.everyday(2))
    stock_words = language.topic()[:3]
    check_event("40 beside 300, with the same three words in every headline", among(40, 300), [340],
                lambda: stock_words)

for count in [20, 40, 300]:
    for _ in range(5 * thoroughness):
        stories = set(file(range(count), [count]))
        check(f"a first batch of {count} unrelated articles", len(stories) == count, f"{len(stories)} stories")

assert not failures, dict(collections.Counter(failures))
