pub const roof = 1
pub const plain = 2
pub const premium = 3
pub const gutters = 4

pub fn work(id: Int, name: Name, quantity: Quantity, unit_price: Price, needed_by: [Int]) -> Work {
  Work { line: Line { id, name, quantity, unit_price }, needed_by }
}

// The roof and the gutters share the scaffolding.
pub fn small_job() -> Offer {
  Offer {
    title: "New roof",
    options: [
      Option { id: roof, name: "Roof", kind: :always },
      Option { id: plain, name: "Plain", kind: :alternative("Shingles") },
      Option { id: premium, name: "Premium", kind: :alternative("Shingles") },
      Option { id: gutters, name: "Gutters", kind: :extra },
    ],
    work: [
      work(11, "Scaffolding", 1, 1000, [roof, gutters]),
      work(12, "Plain shingles", 20, 100, [plain]),
      work(13, "Premium shingles", 20, 150, [premium]),
      work(14, "Gutters", 10.5, 9.99, [gutters]),
    ],
  }
}

test "shared scaffolding is charged once" {
  offer = small_job()
  expect offer.total([roof, plain]) == 3000 and offer.total([gutters]) == 1104.90
  expect offer.lines([roof, plain, gutters]).map(line => line.id) == [11, 12, 14]
  expect offer.total([roof, plain, gutters]) == 3104.90
  expect offer.saving([roof, plain, gutters]) == 1000 and offer.saving([roof, plain]) == 0
}

test "an option adds only the work that the rest of the choice doesn't need" {
  offer = small_job()
  expect offer.added_by(offer.options[3], each([roof, plain, plain], [roof, plain, gutters]))
    == 104.90
  expect offer.added_by(offer.options[3], [plain]) == 1104.90
  expect offer.added_by(offer.options[2], [roof, plain]) == 3000
}

test "naming an option twice doesn't charge for it twice, and nothing costs nothing" {
  expect small_job().total([gutters, gutters]) == 1104.90
  expect small_job().total([]) == 0
}

test "a choice needs what's always included, and one of each group" {
  offer = small_job()
  expect offer.allows([roof, plain]) and offer.allows([gutters, premium, roof])
  refused: List<List<Int>> = [[], [plain], [roof], [roof, plain, premium], [roof, plain, 99]]
  for chosen in refused { expect not offer.allows(chosen) }
}

test "the rule for a choice turns down each kind of bad one" {
  offer = small_job()
  expect choice_rules.is_allowed(offer, each([roof, plain, plain], [gutters, premium, roof]))
  refused: List<List<Int>> = [[], [plain], [roof], [roof, plain, premium], [roof, plain, 99]]
  for chosen in refused { expect not choice_rules.is_allowed(offer, chosen) }
}

test "ticking an alternative unticks the other, and leaves the extras" {
  offer = small_job()
  expect offer.settle([]) == [roof, plain]
  expect offer.with_option([roof, plain, gutters], offer.options[2]) == [roof, premium, gutters]
  expect offer.with_option([roof, premium], offer.options[3]) == [roof, premium, gutters]
  expect offer.without_option([roof, premium, gutters], offer.options[3]) == [roof, premium]
}

// Generated ids are small, so that options and work often share them.
pub type SmallId = Int where 0 <= it <= 5
pub type Sort = always | extra | shingles | vents
pub data Piece { id: SmallId, quantity: Quantity, unit_price: Price, needed_by: List<SmallId> }

pub fn generated(sorts: [Sort], pieces: [Piece]) -> Offer {
  var options = List<Option>(), works = List<Work>()
  for id, sort in sorts {
    kind: Kind = match sort {
      :always => :always
      :extra => :extra
      :shingles => :alternative("Shingles")
      :vents => :alternative("Vents")
    }

    options.push(Option { id, name: "Option", kind })
  }

  for piece in pieces {
    if works.any(it => it.line.id == piece.id) { continue }
    works.push(work(piece.id, "Work", piece.quantity, piece.unit_price, ids(piece.needed_by)))
  }

  Offer { title: "Job", options, work: works }
}

pub fn ids(small: [SmallId]) -> List<Int> { small.map(id => Int(id)) }

test "any wish settles on an allowed choice, and an allowed one stays" (
  sorts: List<Sort>,
  wanted: List<SmallId>,
) {
  offer = generated(sorts, [])
  chosen = offer.settle(ids(wanted))
  expect offer.allows(chosen) and offer.settle(chosen) == chosen
  for option in offer.chosen_options(chosen) {
    if option.kind is :extra { expect ids(wanted).has(option.id) }
  }
}

test "the total matches going through the options with a list of what's been charged" (
  pieces: List<Piece>,
  chosen: List<SmallId>,
) {
  offer = generated([], pieces)
  var charged = Set<Int>(), cents = 0
  for id in chosen {
    for Work { line, needed_by } in offer.work {
      if not needed_by.has(id) or charged.has(line.id) { continue }
      charged.add(line.id)
      cents += (line.unit_price.units * line.quantity.units + 50) / 100
    }
  }

  expect offer.total(ids(chosen)).units == cents
}

test "the prices beside the chosen options never count a piece of work twice" (
  sorts: List<Sort>,
  pieces: List<Piece>,
  wanted: List<SmallId>,
) {
  offer = generated(sorts, pieces)
  chosen = offer.settle(ids(wanted))
  expect offer.chosen_options(chosen).sum(it => offer.added_by(it, chosen)) <= offer.total(chosen)

  // Nor do they leave out any that the customer can't do without.
  included = offer.options.filter(it => it.kind is :always)
  expect included.sum(it => offer.added_by(it, chosen)) == offer.total(included.map(it => it.id))
}
