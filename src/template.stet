// A typical re-roof, for a new proposal to start from.
import ../share/money { Price, Quantity }
import ../share/offer { Kind, Line, Option, Work }
import ../share/words { LongText, Name, ShortText }
import ./estimate { Estimate, no_id_yet }

const usual_terms: LongText = """
  Prices include tax.
  If we find hidden damage, we'll send you a revision, and won't do the extra work until you accept it.
  Our workmanship is guaranteed for ten years.
  """

pub fn blank() -> Estimate { Estimate("New proposal", usual_terms, :third) }

pub fn reroof() -> Estimate {
  var job = blank()
  shingles = Kind.alternative("Shingles")
  roof = add_option(
    edit job,
    "Roof replacement",
    :always,
    "We strip the roof to the deck, and lay a new waterproof base.",
  )
  standard = add_option(
    edit job,
    "Architectural shingles",
    shingles,
    "Our usual shingle, with a 30-year warranty.",
  )
  impact = add_option(
    edit job,
    "Impact-resistant shingles",
    shingles,
    "They stand up to hail, and have a 50-year warranty.",
  )
  gutters =
    add_option(edit job, "New gutters", :extra, "Seamless aluminum, in a color to match your trim.")
  chimney = add_option(
    edit job,
    "Chimney repair",
    :extra,
    "Fresh mortar and new flashing, where most leaks begin.",
  )

  add_work(edit job, "Scaffolding", 1, "", 1150, 1800, [roof, gutters, chimney])
  add_work(edit job, "Dumpster and haul-away", 1, "", 420, 650, [roof, gutters])
  add_work(edit job, "Tear off old shingles", 24, "squares", 68, 110, [roof])
  add_work(edit job, "Underlayment and ice shield", 24, "squares", 46.5, 78.5, [roof])
  add_work(edit job, "Lay architectural shingles", 24, "squares", 228, 345, [standard])
  add_work(edit job, "Lay impact-resistant shingles", 24, "squares", 301, 462.5, [impact])
  add_work(edit job, "Gutters and downspouts", 142, "ft", 7.8, 13.25, [gutters])
  add_work(edit job, "Repoint and flash chimney", 1, "", 610, 1140, [chimney])
  job
}

fn add_option(edit job: Estimate, name: Name, kind: Kind, description: LongText) -> Int {
  job.add_option(Option { id: no_id_yet, name, description, kind }, [])
}

fn add_work(
  edit job: Estimate,
  name: Name,
  quantity: Quantity,
  unit: ShortText,
  unit_cost: Price,
  unit_price: Price,
  needed_by: [Int],
) {
  line = Line { id: no_id_yet, name, quantity, unit, unit_price }
  job.add_work(Work { line, needed_by }, unit_cost)
}
