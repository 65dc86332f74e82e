import ./offer { Piece, SmallId, generated, gutters, ids, plain, premium, roof, small_job, work }

fn differences(revision: Revision) -> List<Text> {
  revision.changes.filter(it => not it.is_same()).map(it => "{it.line().name} {it.difference()}")
}

test "a revision shows what's added, changed and removed, and only in the accepted choice" {
  var revised = small_job()
  revised.work[1].line.quantity = 21.5
  revised.work[2].line.unit_price = 999  // The premium shingles weren't chosen.
  revised.work[3] = work(15, "Rotten boards", 3, 33.33, [roof])
  revision = revise(small_job(), [roof, plain, gutters], revised)
  expect differences(revision)
    == ["Plain shingles 150.00", "Rotten boards 99.99", "Gutters -104.90"]
  expect revision.chosen == [roof, plain, gutters] and revision.rewordings.is_empty()
}

test "shared work stays when one of the options that need it is dropped" {
  var revised = small_job()
  revised.options.truncate(3)
  revision = revise(small_job(), [roof, plain, gutters], revised)
  expect differences(revision) == ["Gutters -104.90"]
  expect revision.options_dropped == ["Gutters"] and revision.options_added.is_empty()
}

test "a pick that's gone is replaced, and an extra that's now always included is added" {
  var revised = small_job()
  revised.options[3].kind = :always
  _ = revised.options.remove(1)
  revision = revise(small_job(), [roof, plain], revised)
  expect revision.chosen == [roof, premium, gutters]
  expect revision.options_dropped == ["Plain"] and revision.options_added == ["Premium", "Gutters"]
}

test "of two accepted options that are now rivals, the first stays and the other is named" {
  var revised = small_job()
  revised.options[3].kind = :alternative("Shingles")
  revision = revise(small_job(), [gutters, premium, roof], revised)
  expect revision.chosen == [roof, premium] and revision.options_dropped == ["Gutters"]
}

test "of two accepted options that are now rivals, a started one stays, though it's not first" {
  var revised = small_job()
  revised.options[3].kind = :alternative("Shingles")
  revision = revise(small_job(), [roof, premium, gutters], revised, started: [roof, gutters])
  expect revision.chosen == [roof, gutters] and revision.options_dropped == ["Premium"]
}

test "a revision that takes away every accepted option puts no extra in their place" {
  var accepted = small_job()
  for i in 0..4 { accepted.options[i].kind = :extra }
  var revised = copy accepted
  revised.options.truncate(3)
  revision = revise(accepted, [gutters], revised)
  expect revision.chosen.is_empty()
  expect differences(revision) == ["Scaffolding -1000.00", "Gutters -104.90"]
}

test "each kind of rewording is shown, but not that of an option that wasn't chosen" {
  var revised = Offer { ..small_job(), title: "Patch", address: "2 Oak Lane" }
  revised.options[1].name = "Seconds"
  revised.options[2].name = "Deluxe"
  expect revise(small_job(), [roof, plain], revised).rewordings == [
    Rewording { label: "Title", before: "New roof", after: "Patch" },
    Rewording { label: "Address", before: "", after: "2 Oak Lane" },
    Rewording { label: "Name of Plain", before: "Plain", after: "Seconds" },
  ]
}

test "new wording is shown, though the price is the same" {
  var revised = small_job()
  revised.work[1].line.detail = "Now a cheaper brand"
  revised.options[0].description = "The garage isn't included."
  revised.terms = "Pay it all in advance."
  revision = revise(small_job(), [roof, plain], revised)
  expect differences(revision) == ["Plain shingles 0.00"]
  expect revision.rewordings.map(it => copy it.label) == ["Description of Roof", "Terms"]
}

test "each piece of work is in a comparison once" (
  before: List<Piece>,
  after: List<Piece>,
  chosen: List<SmallId>,
) {
  (was, now) = (generated([], before), generated([], after))
  changes = compare(was.lines(ids(chosen)), now.lines(ids(chosen)))
  expect offer.are_distinct(changes.map(it => it.line().id))
  expect was.total(ids(chosen)) + changes.sum(it => it.difference()) == now.total(ids(chosen))
}
