import ./fixtures { numbered }

// Returns the first of the other bodies that the last one copies.
fn copied_by_last(bodies: [List<Text>]) -> ArticleNumber? {
  wordings = bodies.map(body => Wording.of(body))
  last = bodies.size - 1
  Index.new(wordings, last)
    .first_copy(last, before: last, is_eligible: _ => true, counts: _ => true)
}

test "five words of each body may be passed over, and twelve have to be left" {
  (dateline, credit, kept) = (each(0, 5, 6), each(0, 5, 6), each(0, 11, 12))
  dispatch = numbered("date", dateline) + numbered("word", 100)
  opening = numbered("credit", credit) + numbered("word", kept)
  expected: ArticleNumber? = if dateline <= 5 and credit <= 5 and kept >= 12 { 0 } else { none }
  expect copied_by_last([dispatch, opening]) == expected
  expect copied_by_last([opening, dispatch]) == expected
}

test "an opening may leave out the first five words, but it isn't a later passage" {
  dispatch = numbered("word", 100)
  expect copied_by_last([dispatch, copy dispatch[5..17]]) == 0
  expect copied_by_last([dispatch, copy dispatch[6..40]]) is none
}

test "every word that's left has to match, up to the last" {
  var opening = numbered("word", 600)
  opening[each(5, 17, 300, 599)] = "changed"
  expect copied_by_last([numbered("word", 2000), opening]) is none
  expect copied_by_last([opening, numbered("word", 2000)]) is none
}

test "the first body to be filed is found, wherever its match starts" {
  dispatch = numbered("word", 100)
  expect copied_by_last([copy dispatch[..11], copy dispatch[5..17], copy dispatch[..13], dispatch])
    == 1
}
