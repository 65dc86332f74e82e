import ./template

// The ids in the typical re-roof.
pub const roof = 1
pub const standard = 2
pub const impact = 3
pub const gutters = 4
pub const chimney = 5
pub const scaffolding = 6
pub const dumpster = 7
pub const tear_off = 8

test "shared work's cost is counted once too" {
  plan = template.reroof().draft
  expect plan.problems().is_empty()
  expect plan.cost([roof, standard]) == 9790 and plan.offer.total([roof, standard]) == 15254
  expect plan.cost([roof, standard, gutters]) == 10897.60
}

test "removing an option leaves its work, and says what's now wrong" {
  var plan = template.reroof().draft
  plan.remove_option(impact)
  plan.remove_option(gutters)
  expect plan.work(scaffolding).needed_by == [roof, chimney]
  expect plan.problems() == [
    "No option needs “Lay impact-resistant shingles”.",
    "No option needs “Gutters and downspouts”.",
    "“Architectural shingles” is the only alternative for “Shingles”.",
  ]
}

test "only an alternative may be empty" {
  var plan = template.blank().draft
  plan.put_option(Option { id: 1, name: "Vents", kind: :extra }, [])
  for id in [2, 3] {
    plan.put_option(Option { id, name: "Keep", kind: :alternative("Trim") }, [])
  }

  expect plan.problems() == ["Add some work.", "“Vents” has no work in it."]
}

test "work can't be needed by an option that isn't there" {
  var plan = template.reroof().draft
  plan.put_work(Work { ..plan.work(tear_off), needed_by: [99, gutters, roof, roof] }, 1)
  expect plan.work(tear_off).needed_by == [roof, gutters] and plan.offer.work.size == 8
}

test "an option moves before another, or to the end" {
  var plan = template.reroof().draft
  plan.move_option(impact, standard)
  plan.move_option(roof, none)
  expect plan.offer.options.map(it => it.id) == [impact, standard, gutters, chimney, roof]
}

test "work or an option that's been removed can't come back by an edit, or lend its id" {
  var estimate = template.reroof()
  (work, option) = (estimate.draft.work(tear_off), estimate.draft.option(chimney))
  estimate.remove_work(tear_off)
  estimate.remove_option(chimney)
  expect estimate.change_work(work, 1) fails e and e.kind is :not_found
  expect estimate.change_option(option, []) fails e and e.kind is :not_found

  estimate.add_work(work, 1)
  expect estimate.draft.offer.work.last()?.line.id == 14 and estimate.add_option(option, []) == 15
}
