import test_tabs { BrowserTab, css }
import server/scenarios { wait }
import ./helpers { accepted, drafted, issued, revised }
import ./drafting
import ./estimate { impact, roof, scaffolding }
import ./main { play }
import ./proposal { Standing }

with scenarios

fn cells(tab: BrowserTab, name: Str) -> List<Text> {
  tab.texts(css("tr:has([aria-label='Edit {name}']) .numeric"))
}

test "a roofer adds work that two options share, and sees its figures" with test_tabs {
  play(() => {
    tab = drafted().office_tab()
    expect tab.texts(css(".option-list .number"))
      == ["$6,974.00", "$8,280.00", "$11,100.00", "$4,331.50", "$2,940.00"]
    tab.click("Add work")
    tab.type("Name", "Fascia")
    tab.type("Quantity", "0")
    tab.type("Unit", "ft")
    tab.type("Our cost each", "6")
    tab.type("Price each", "9.99")
    tab.click(css("label", text: "Roof replacement"))
    tab.click(css("label", text: "New gutters"))
    tab.click("Add")
    expect tab.is_visible("Enter a quantity above 0, up to 100,000.")

    tab.type("Quantity", "10.5")
    expect tab.is_visible("The customer pays $104.90. It costs us $63.00, for a margin of 40%.")
    tab.click("Add")
    expect cells(tab, "Fascia") == ["10.5 ft", "$63.00", "$104.90", "40%"]
    expect tab.texts(css(".option-list .number"))
      == ["$7,078.90", "$8,280.00", "$11,100.00", "$4,436.40", "$2,940.00"]
  })
}

test "a roofer adds an alternative, and removes an option and some work" with test_tabs {
  play(() => {
    job = drafted()
    tab = job.office_tab()
    tab.click("Add option")
    tab.type("Name", "Slate")
    tab.type("How it's chosen", "alternative")
    tab.type("Alternative for", "Shingles")
    tab.click(css("label", text: "Scaffolding"))
    tab.click("Add")
    expect job.sheet().options[5].form == drafting.OptionForm {
      name: "Slate",
      kind: :alternative("Shingles"),
      work_ids: [scaffolding],
    }

    tab.click("Edit Chimney repair")
    tab.click("Remove option")
    tab.click("Remove")
    expect tab.is_visible("Not in any option")
    tab.click("Edit Repoint and flash chimney")
    tab.click("Remove work")
    tab.click("Remove")
    expect job.sheet().work.size == 7 and job.sheet().problems.is_empty()
  })
}

test "two roofers' changes to different parts of a line are both kept" with test_tabs {
  play(() => {
    job = drafted()
    tab = job.office_tab()
    tab.click("Edit Scaffolding")
    tab.type("Price each", "2000")
    job.change_work(scaffolding, it => it.unit_cost = 1200)
    for _ in 0..2 { tab.click("Save") }
    expect cells(tab, "Scaffolding") == ["1", "$1,200.00", "$2,000.00", "40%"]
  })
}

test "a roofer changes the title and the terms" with test_tabs {
  play(() => {
    tab = drafted().office_tab()
    tab.click("Edit title and terms")
    tab.type("Job", "Roof and porch")
    tab.type("Terms", "Pay when it's done.")
    tab.click("Save")
    expect tab.texts(css("h1")) == ["Roof and porch"] and tab.is_visible("Pay when it's done.")
  })
}

test "a roofer previews the profit on a choice, and issues the proposal" with test_tabs {
  play(() => {
    job = drafted()
    tab = job.office_tab()
    tab.click("Preview")
    tab.click("New gutters")
    expect tab.texts(css(".profit dd"))[..3] == ["$10,897.60", "$6,237.90", "36%"]
    tab.click("Issue proposal")
    tab.type("A note to go with it", "Good to meet you.")
    tab.type("Days that it stays open", "14")
    tab.click("Issue it")
    expect tab.is_visible("Awaiting answer") and not tab.is_visible("Review and accept")
    latest = job.shown().latest
    expect latest.note == "Good to meet you." and latest.expires_at - latest.issued_at == 336h
  })
}

test "a roofer sees what a revision does before issuing it, and can withdraw it" with test_tabs {
  play(() => {
    job = accepted()
    job.change_work(scaffolding, it => it.unit_price = 1750.25)
    tab = job.office_tab()
    expect tab.texts(css(".profit dd"))[..3] == ["$10,897.60", "$6,237.90", "36%"]
    tab.click("Issue revision")
    expect tab.is_visible("Their price would go from $17,135.50 to $17,085.75, if they accept.")
    tab.click("Issue it")
    expect tab.is_visible("Revision waiting")
    tab.click("More")
    tab.click("Withdraw version 2")
    tab.click("Withdraw")
    expect tab.is_visible("Accepted") and job.shown().latest.standing is :withdrawn

    tab.click("More")
    tab.click("Reset the draft to version 1")
    tab.click("Replace")
    expect job.row(scaffolding).price == 1800
  })
}

test "issuing is stopped once if the customer has accepted meanwhile" with test_tabs {
  play(() => {
    job = issued()
    tab = job.office_tab()
    tab.click("Issue revision")
    job.accept(helpers.with_gutters(1))
    wait(15s)
    tab.click("Issue it")
    expect tab.has_text(css("body"), "has changed since") and job.shown().latest.number == 1
    tab.click("Issue it")
    expect job.shown().latest.number == 2
  })
}

test "a roofer copies a proposal, and deletes the copy" with test_tabs {
  play(() => {
    tab = revised().office_tab()
    tab.click("More")
    tab.click("Copy for another job")
    tab.type("Job", "Garage")
    tab.type("Customer", "ann")
    tab.click("ann (ann@example.com)")
    tab.click("Start the draft")
    expect tab.texts(css("h1")) == ["Garage"] and tab.is_visible("Edit Replace rotten boards")
    tab.click("More")
    tab.click("Delete this draft")
    tab.click("Delete")
    expect tab.address() == "/" and tab.texts(css("tbody .row-link")) == ["New roof"]
  })
}

test "a roofer reuses a piece of work's prices from another proposal" with test_tabs {
  play(() => {
    job = drafted()
    _ = job.another("The same prices")
    tab = job.another("Porch", source: :blank).office_tab()
    tab.click("Add work")
    tab.type("Reuse earlier work", "gutt")
    tab.click("Gutters and downspouts · $13.25 · ft")
    tab.type("Quantity", "20")
    tab.click("Add")
    expect cells(tab, "Gutters and downspouts") == ["20 ft", "$156.00", "$265.00", "41%"]
  })
}

test "a roofer puts the options in order, and sees that before it's saved" with test_tabs {
  play(() => {
    job = drafted()
    tab = job.office_tab()
    tab.set_network(:late_request(5s))
    tab.focus(css(".option-list li:nth-child(3) > button"))
    for key in ["space", "arrowup", "space"] { tab.press(key) }
    expect tab.texts(css(".option-list .work-name"))[1] == "Impact-resistant shingles"
    wait(15s)
    expect job.sheet().offer.settle([]) == [roof, impact]
  })
}

test "while a revision waits, the profit says that it's for the accepted version" with test_tabs {
  play(() => {
    tab = revised().office_tab()
    expect tab.texts(css(".summary .total .number")) == ["$17,952.94"]
    expect tab.texts(css(".profit dd"))[..4]
      == ["$10,897.60", "$6,237.90", "36%", "The accepted version 1, at $17,135.50"]
  })
}

fn amount(text: Str) -> Usd? { Usd.read((try text.cut_last('$').1).replace(",", "")) }

// What the profit on this tab says that it's for, once its figures are seen to add up to that
// price.
fn basis_of_profit(tab: BrowserTab) -> Text {
  figures = tab.texts(css(".profit dd"))
  expect amount(figures[0]) is some(cost)
    and amount(figures[1]) is some(profit)
    and amount(figures[3]) == cost + profit
  Text(figures[3].cut(',').0)
}

test "each profit on a job's screen names its version, and the price that it adds up to"
    with test_tabs {
  set_time_limit(3m)
  play(() => {
    job = revised()
    revision = each(Standing.open, :declined, :withdrawn, :expired, :accepted)
    job.bring_latest_to(revision, total: 17952.94)
    job.change_work(scaffolding, it => it.unit_price = 2500)
    tab = job.office_tab()
    expect basis_of_profit(tab)
      == "The accepted version {if revision is :accepted { 2 } else { 1 }}"
    tab.click("Preview")
    tab.click("Chimney repair")
    expect basis_of_profit(tab) == "This draft as it's checked"
  })
}
