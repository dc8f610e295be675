// Late reprints, other news in the same form, and repeats. src/copies_model.tests tries these rules
// on generated news.
import ./fixtures { now }

test "a late reprint returns to its story, though another outlet's edited copy is there too" {
  (first, edited) = (notice("ABCDEF"), notice("GHIJKL"))
  archive =
    filed([article("a", 0, first), article("b", 1, edited), article("c", 600, each(first, edited))])
  expect archive.reprints() == [none, 0, 0]
}

test "a headline's words don't count as a body's, when a late copy is measured against it" {
  (bare, hour) = (article("a", 0, notice("ABCDEF")), each(72, 73))
  var archive = filed([bare])
  _ = archive.file([Incoming { ..article("b", hour, "x"), body: bare.headline }], now)
  expect (archive.reprints()[1] == 0) == (hour == 72)
}

test "other news in the same form joins a running story as a source, but not a faded one" {
  (outlet, quiet) = (each("a", "b"), each(72, 73))
  archive = filed([
    article("a", 0, notice("ABCDEF")),
    article("a", 50, "ABCDEFzyxwvutsrq"),
    article(outlet, 50 + quiet, notice("GHIJKL")),
  ])
  expect archive.stories() == [0, 0, if quiet == 72 { 0 } else { 1 }]
  expect archive.reprints() == [none, none, none]
}

test "other news in the same form joins a running story, and doesn't merge a faded one with it" {
  earlier = [article("a", 0, notice("ABCDEF")), article("b", 200, "GHIJKLMNOPQRSTUVzyxwvutsrq")]
  expect filed(earlier + [article("c", 201, notice("GHIJKL"))]).stories() == [0, 1, 1]

  // The same words in another order aren't in that form.
  shuffled = article("c", 201, "GHIJKLacegikmoqsuwybdfhjlnprtvxz")
  merged = filed(earlier + [shuffled])
  expect merged.stories() == [0, 0, 0] and merged.ledger.stories.size == 2
}

test "an old article's form is followed into the story that absorbed its own" {
  var archive = filed([article("a", 0, "ABCDEF012345"), article("b", 1, notice("GHIJKL"))])
  for hour in 2..6 {
    _ = archive.file([article("c", hour, "ABCDEF012345GHIJKLzyxwvutsrqponm")], now)
  }

  expect archive.ledger.entries[1].filed_under == 1 and archive.ledger.story_of(1) == 0
  _ = archive.file([article("d", 200, notice("MNOPQR"))], now)
  expect archive.ledger.story_of(6) == 2
}

test "a repeat goes with its flash and not its best match, and merges the two once they're alike" {
  var archive = filed([from_wire(0, 0, "01"), article("b", 1, "UVWXYZ"), from_wire(1, 2, "UVWXYZ")])
  expect archive.stories() == [0, 1, 0]

  // A repeat that doesn't match the other story merges nothing.
  _ = archive.file([from_wire(2, 3, "2")], now)
  expect archive.stories() == [0, 1, 0, 0]
  _ = archive.file([from_wire(3, 4, "ZYXWVU")], now)
  expect archive.stories() == [0, 0, 0, 0, 0]
}

test "a repeat is weighed, so a follow-up on its details joins the story" {
  posts = [from_wire(0, 0, "01"), from_wire(1, 1, "2", more: "UVWXYZ"), article("b", 2, "ZYXWVU")]
  expect filed(posts).stories() == [0, 0, 0]
}

test "an outlet's text is a repeat for 72 hours, before or after" {
  apart = each(-73, -72, 72, 73)
  var archive = filed([from_wire(0, 100, "01")])
  _ = archive.file([from_wire(1, 100 + apart, "23")], now)
  expect archive.stories() == [0, if apart.abs() == 72 { 0 } else { 1 }]
}

test "texts with no words aren't repeats" {
  expect filed([post(0, "a", 0, ["!"], []), post(1, "a", 0, ["?"], [])]).stories() == [0, 1]
}

// A date in the future counts as the time of filing, so its story can fade before it's repeated.
test "a repeat brings a faded story back, unless it's other news in the form of an article there" {
  is_in_form = each(true, false)
  first = if is_in_form { lettered(notice("ABCDEF")) } else { lettered("GHIJKLzyxwvutsrqponm") }
  text = lettered(notice("GHIJKL"))
  var archive = filed([post(0, "a", 700, ["news"], first), post(0, "b", 900, ["news"], text)])
  _ = archive.file([post(1, "b", 901, ["news"], text)], now + 181h)
  expect archive.stories() == [0, 0, if is_in_form { 1 } else { 0 }]
}
