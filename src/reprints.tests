// Stands for the words `first` to `end` of a text in which no word is repeated.
fn passage(first: Int, end: Int) -> List<Text> {
  List.filled_by(end - first, at => "w{first + at}")
}

fn body(words: [Text]) -> Fingerprint { Fingerprint.of([], words) }

fn is_reprint(earlier: Fingerprint, later: Fingerprint, after: Duration = 1h) -> Bool {
  var finder = Finder.new([later], [earlier])
  [lookalike] = finder.lookalikes(later, [earlier]) else return false
  lookalike.number == 0
    and is_same_copy(
      lookalike.overlap,
      Printing { published: Moment.epoch(), words: earlier.words() },
      Printing { published: Moment.epoch() + after, words: later.words() },
    )
}

test "copy is spotted under another headline, with a credit and a footer" {
  length = each(30, 120, 500, 5000)
  edited = passage(9000, 9003) + passage(0, length) + passage(9100, 9108)
  expect is_reprint(Fingerprint.of(["a"], passage(0, length)), Fingerprint.of(["b"], edited))
}

test "copy is spotted when it's cut by half, whichever comes first" {
  length = each(60, 300, 5000)
  expect is_reprint(body(passage(0, length)), body(passage(0, length / 2)))
  expect is_reprint(body(passage(0, length / 2)), body(passage(0, length)))
}

test "copy is spotted when one word in twenty is changed" {
  length = each(60, 300, 5000)
  var edited = passage(0, length)
  for at in 0..length by 20 { edited[at] = "changed{at}" }
  expect is_reprint(body(passage(0, length)), body(edited))
}

test "after 72 hours, trimmed and credited copy is still spotted, but edited copy isn't" {
  length = each(60, 300, 5000)
  whole = body(passage(0, length))
  kept = max(length / 2, 47)  // which is ten words short of 60, with the credit
  expect is_reprint(whole, body(passage(9000, 9003) + passage(0, kept)), after: 9000h)

  var edited = passage(0, length)
  for at in 0..length by 15 { edited[at] = "changed{at}" }
  expect is_reprint(whole, body(edited), after: each(72h, -72h))
  expect not is_reprint(whole, body(edited), after: each(72h + 1ms, -72h - 1ms))
}

test "after 72 hours, a body of under 60 words isn't a copy of one with over ten words more" {
  (short, more, after) = (each(59, 60), each(10, 11), each(72h, 72h + 1ms))
  (cut, whole) = (body(passage(0, short)), body(passage(0, short + more)))
  expected = short == 60 or more == 10 or after == 72h
  expect is_reprint(cut, whole, after) == expected and is_reprint(whole, cut, after) == expected
}

test "a quotation doesn't make a reprint" {
  length = each(90, 300, 3000)
  expect not is_reprint(body(passage(0, length)), body(passage(length * 2 / 3, length * 5 / 3)))
  expect not is_reprint(body(passage(0, length)), body(passage(0, length * 4)))
}

test "a short text is only a reprint if it's the same, headline and all" {
  flash = Fingerprint.of(passage(0, 12), [])
  expect is_reprint(flash, flash, after: each(1h, 9000h))
  expect not is_reprint(flash, Fingerprint.of(passage(0, 11) + passage(50, 51), []))
  expect not is_reprint(Fingerprint.of(["a"], passage(0, 9)), Fingerprint.of(["b"], passage(0, 9)))
  expect is_reprint(Fingerprint.of(["a"], []), Fingerprint.of(["a"], []))
  expect not is_reprint(body([]), body([]))
}

type Place = Int where 0 <= it <= 65

// The model counts by position, where the code counts hashes.
test "for texts that fit in the sample, the rule is exact" (
  start: Place,
  one: Place,
  other: Place,
) {
  (one_length, other_length) = (22 + one, 22 + other)
  shared = max(min(one_length, start + other_length) - start - 2, 0)
  (shorter, longer) = (min(one_length, other_length) - 2, max(one_length, other_length) - 2)
  (earlier, later) = (body(passage(0, one_length)), body(passage(start, start + other_length)))
  expect is_reprint(earlier, later) == (3 * shared >= 2 * shorter and longer <= 3 * shorter)
  is_cut_off = min(one_length, other_length) < 60 and (one_length - other_length).abs() > 10
  expect is_reprint(earlier, later, after: 73h)
    == (10 * shared >= 9 * shorter and longer <= 3 * shorter and not is_cut_off)
}
