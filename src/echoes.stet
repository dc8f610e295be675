// Spots an echo, which is an article on what another outlet has put in a recent headline. It goes
// by shared stems and not by their weights, since those depend on which articles are echoes.
import ./reprints
import ./tally { Tally }

// An echo has at least half of the earlier headline's stems, and at least this many of them.
const fewest_in_article = 3
const fewest_in_headline = 2

pub data Headline { source: Text, published: Moment, stems: Set<Text> }

// The headlines that the next article could echo.
pub type Headlines {
  all: List<Headline> = [],
  with_stem: Map<Text, List<Size>> = Map(),
  tally: Tally = Tally.new(),
}

pub fn Headlines.new() -> Headlines { Headlines {} }

pub fn Headlines.add(edit self, take headline: Headline) {
  for stem in headline.stems { @with_stem.get_or_insert(stem, []).push(@all.size) }
  @all.push(headline)
}

// If the article is an echo, returns those of its stems that are in any recent headline.
pub fn Headlines.echoed_by(edit self, headline: Headline, body: [Text]) -> Set<Text>? {
  for stem in headline.stems {
    numbers = @with_stem.get(stem) else continue
    for number in numbers { @tally.add(number) }
  }

  var alike = @tally.drain(fewest_in_headline)
  alike.retain(score => is_recent(@all[score.number], headline))
  if alike.is_empty() { return none }

  // A few stock words at the start of both headlines aren't enough.
  stems = Set.of(body).union(headline.stems)
  is_echo = alike.any(score => {
    earlier = @all[score.number].stems
    shared = earlier.count(stem => stems.has(stem))
    shared >= fewest_in_article and 2 * shared >= earlier.size
  })

  if is_echo { stems.filter(stem => @has_recent(stem, headline)) } else { none }
}

fn Headlines.has_recent(self, stem: Str, later: Headline) -> Bool {
  numbers = @with_stem.get(stem) else return false
  numbers.find_last_where(number => is_recent(@all[number], later)) is not none
}

// An outlet's own headlines don't count, since a wire's different cables share theirs. The words of
// such a formula should come to look common.
fn is_recent(earlier: Headline, later: Headline) -> Bool {
  reprints.in_same_cycle(earlier.published, later.published) and earlier.source != later.source
}
