// Which of a batch's articles are filed, and in what order.
import random
import ./fixtures { Outlet, now }

test "a resent or revised article isn't filed again, but another outlet's with its id is" {
  first = article("a", 0, "abcde")
  var archive = filed([first, first])
  receipt = archive.file([first, Incoming { ..first, body: "more" }, article("b", 0, "vwxyz")], now)
  expect receipt.resent == 1 and receipt.revisions.size == 1
  expect archive.stories() == [0, 1]
}

type Version = first | second
type Id = Int where 0 <= it <= 2
data Delivery { outlet: Outlet, id: Id, version: Version }

test "the first version of an article is filed, and each later one is on the receipt" (
  runs: List<List<Delivery>>,
) {
  var archive = Archive.new(Letters.standard()), kept = List<Delivery>()
  for run in runs.first_items(3) {
    var resent = 0, revisions = List<Text>()
    for sent in run {
      match kept.find_where(earlier => earlier.outlet == sent.outlet and earlier.id == sent.id) {
        none => kept.push(sent)
        some(at) if kept[at] == sent => resent += 1
        some(_) => revisions.push(sent.version.name)
      }
    }

    receipt = archive.file(
      run.map(sent => post(sent.id, sent.outlet.name, 0, [sent.version.name], [])),
      now,
    )
    expect receipt.resent == resent
      and receipt.revisions.map(revised => revised.headline) == revisions
    expect archive.ledger.entries
        .map(entry => "{entry.article.outlet} {entry.article.id} {entry.article.headline}")
        .sorted()
      == kept.map(sent => "{sent.outlet.name} {sent.id} {sent.version.name}").sorted()
  }
}

test "the order in which a batch is listed changes nothing" (
  deliveries: List<Delivery>,
  seed: u64,
) {
  // Each version has its own date, and has the same text at every outlet.
  var batch = deliveries.map(sent => {
    post(sent.id, sent.outlet.name, Int(sent.version), [sent.version.name], ["{sent.id}"])
  })

  as_listed = filed(batch)
  var rng = random.new(seed)
  rng.shuffle(edit batch)
  expect filed(batch) == as_listed
}

test "the earliest carrier is the source of a text, whatever the order of the batch" {
  archive = filed([article("c", 2, "abcde"), article("b", 1, "abcde"), article("a", 3, "abcde")])
  expect archive.ledger.entries.map(entry => entry.reprint_of) == [none, 0, 0]
  expect archive.ledger.sources()[0].keys() == ["b"]
}
