// Adds up a score for each article or story that a search meets. It's reused from one search to
// the next, so that a search costs what it meets, and not the size of the archive.
pub data Score { number: Size, hits: Int, total: F64 }

pub type Tally { cells: List<Cell> = [], pub readonly met: List<Size> = [] }
  claim every number in @met { number < @cells.size and @cells[number].hits > 0 }
  claim @met.all_distinct(number => number)

data Cell { hits: Int = 0, total: F64 = 0.0 }

pub fn Tally.new() -> Tally { Tally {} }

pub fn Tally.add(edit self, number: Size, amount: F64 = 0.0) {
  claim every other in @met { other == number or (old @met).has(other) }

  if number >= @cells.size { @cells.grow_to(number + 1, Cell {}) }
  edit cell = @cells[number]
  if cell.hits == 0 { @met.push(number) }
  cell.hits += 1
  cell.total += amount
}

// Returns the scores that have enough hits, in order of their numbers, and starts again.
pub fn Tally.drain(edit self, fewest_hits: Int) -> List<Score> {
  claim @met.is_empty()
  claim every score in result { (old @met).has(score.number) }
  claim result.all_distinct(score => score.number)

  var scores = List<Score>()
  for at, number in @met {
    invariant every score in scores { @met[..at].has(score.number) }

    cell = replace(edit @cells[number], Cell {})
    if cell.hits >= fewest_hits {
      scores.push(Score { number, hits: cell.hits, total: cell.total })
    }
  }

  @met.clear()
  scores.sort_by_int(score => score.number)
  scores
}

test "a tally adds up each number's hits, and forgets them once it's drained" {
  var tally = Tally.new()
  for number in [7, 2, 7, 4, 2] { tally.add(number, 0.5) }
  expect tally.drain(2)
    == [Score { number: 2, hits: 2, total: 1.0 }, Score { number: 7, hits: 2, total: 1.0 }]

  tally.add(4)
  expect tally.drain(1) == [Score { number: 4, hits: 1, total: 0.0 }]
}
