"""Made-up news, for the scripts beside this file."""
import collections, itertools, random

letters = "تثجحخدذرزسشصضطظعغقكمن"
outlets = [f"صحيفة {number}" for number in range(60)]


class Language:
    def __init__(self, seed):
        self.rng = rng = random.Random(seed)
        self.words = ["".join(rng.choices(letters, k=rng.randint(4, 7))) for _ in range(200_000)]
        self.zipf = list(itertools.accumulate(1 / rank for rank in range(1, len(self.words) + 1)))
        self.stock_phrases = [rng.sample(self.words[:500], 6) for _ in range(20)]

    def everyday(self, count):
        return self.rng.choices(self.words, cum_weights=self.zipf, k=count)

    def topic(self):
        return self.rng.sample(self.words[1000:40_000], 25)

    def headline(self, topic):
        return self.rng.sample(topic, 6)

    def body(self, topic):
        """One word in seven is about the topic, and the rest are everyday words."""
        words = self.everyday(self.rng.randint(100, 500))
        for at in range(0, len(words), 7):
            words[at] = self.rng.choice(["", "ال", "وال", "بال"]) + self.rng.choice(topic)
        return words + self.rng.choice(self.stock_phrases)


def pairs(groups):
    """Counts the pairs of items that are in the same group."""
    return sum(size * (size - 1) // 2 for size in collections.Counter(groups).values())
