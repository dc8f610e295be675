// Archives that earlier versions saved, without wordings, lengths, weights or undos.
import ./fixtures { iran, now, numbered, without_lengths, without_undo, without_wordings }

// Skips the file's signature and checksum.
fn opened(file: [u8]) -> Archive {
  bytes.try_decode<Archive>(file["news threads\n".size + 8..]) else panic("it still opens")
}

test "an older archive's texts aren't weighed again, and new ones in it have fuller copies" {
  (file, reprint) =
    each((without_lengths, first_words(40)), (without_wordings, post(0, "a", 0, ["زلزال"], [iran])))
  var archive = opened(file)
  expect not archive.learns_from(reprint)

  _ = archive.file([post(1, "a", 1, ["urgent"], numbered("other", 12))], now)
  expect archive.learns_from(post(1, "b", 2, ["in full"], numbered("other", 25)))
}

// The teaser is found as the opening of a trimmed copy, which is found by its phrases.
test "an original whose words weren't kept is still a teaser's full text" {
  var archive = opened(without_wordings)
  published = archive.ledger.entries[0].article.published
  whole = iran.words().map(word => Text(word))
  posts = [
    post(0, "a", 0, ["news"], whole[..24]),
    post(0, "b", 0, ["news"], whole[..15]),
    post(0, "c", 0, ["news"], whole[..15] + numbered("other", 30)),
  ]
  _ = archive.file(posts.map(incoming => Incoming { ..incoming, published }), now)
  expect archive.reprints()[2..] == [0, 0, none]
}

test "a late teaser isn't a reprint of a notice whose words weren't kept, though a whole copy is" {
  kept = each(24, 42)
  var archive = opened(without_wordings)
  _ = archive.file(
    [post(0, "a", 0, ["news"], iran.words().map(word => Text(word)).first_items(kept))],
    now,
  )
  expect archive.stories() == [0, 1, if kept == 42 { 0 } else { 2 }]
}

test "a late copy of a short text whose words weren't kept is a reprint, however long its headline" {
  first = post(0, "a", 0, numbered("headline", each(1, 14, 30)), numbered("word", each(0, 15)))
  var archive = Archive { ..filed([first]), wordings: [], lengths: Lengths.new(), weights: [] }
  _ = archive.file([Incoming { ..first, outlet: "b", published: now }], now)
  expect archive.reprints() == [none, 0]
}

test "a wire's dispatch joins a flash that an older version filed" {
  var archive = opened(without_lengths)
  _ = archive.file(
    [post(9, "wire", 2, ["other"], numbered("word", 12) + numbered("more", 99))],
    now,
  )
  expect archive.stories() == [0, 0, 0] and archive.reprints() == [none, 0, none]
}

test "where weights weren't kept, an original is weighed by its headline, and a reprint isn't" {
  var archive = opened(without_lengths)
  _ = archive.file([post(1, "a", 1, ["urgent"], numbered("other", 12))], now)
  weights = archive.weights_of([0, 1, 2])
  expect weights[0] == archive.vocabulary.weigh_headline(["news"])
  expect weights.map(keywords => keywords.words.size) == [1, 0, 13]
}

test "an older archive's articles can be moved, and are then found by their headlines" {
  var archive = opened(without_wordings)
  headline = copy archive.ledger.entries[1].article.headline
  archive.merge(0, 1)
  archive.move([1], none)
  _ = archive.file([post(1, "a", 0, [headline, "اليوم"], [])], now)
  expect archive.stories() == [0, 2, 2]
}

test "a move in an older archive parts its stories until it's undone" {
  var archive = opened(without_undo)
  expect archive.stories() == [1, 0, 1] and archive.ledger.without_parted([0, 1]) == [0]
  archive.undo(1)
  expect archive.stories() == [0, 0, 1] and archive.ledger.without_parted([0, 1]) == [0, 1]
  expect archive.ledger.stories[0].first_article == 0
}

test "an older archive's move can still be undone after a later move of its article has been" {
  var archive = opened(without_undo)
  archive.move([0], none)
  archive.undo(2)
  archive.undo(1)
  expect archive.stories() == [0, 0, 1]
}
