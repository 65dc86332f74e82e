// A customer looks at a revision and answers it, through the page.
import calls { Edit, Seen }
import test_tabs { BrowserTab, css }
import server/scenarios
import ./drafting
import ./estimate { chimney, dumpster, gutters, impact, roof, standard, tear_off }
import ./helpers { accepted, drafted, revised, rotten_boards }
import ./main { play }
import ./page_helpers { total }

with scenarios

fn changes(tab: BrowserTab, label: Str, cells: Str) -> List<Text> {
  tab.texts(css(".changes[aria-label='{label}'] {cells}"))
}

test "a revision shows each line that changes, and they add up" with test_tabs {
  play(() => {
    job = revised()
    job.change_work(tear_off, it => {
      it.quantity = 23.33
      it.name = "Strip the roof"
    })

    job.roofer.send(Server.drafting.remove_work(job.id, Seen.of(job.row(dumpster))))
    job.issue()
    tab = job.customer_tab()
    label = "What the revision changes"
    expect changes(tab, label, "tbody .numeric").chunks(3).map(it => it.join(" ")) == [
      "$1,800.00 $2,000.00 +$200.00",
      "$2,640.00 $2,566.30 −$73.70",
      "– $617.44 +$617.44",
      "$650.00 – −$650.00",
    ]
    expect changes(tab, label, ".badge") == ["Changed", "Changed", "Added", "Removed"]
    expect tab.is_visible("24 squares × $110.00 → 23.33 squares × $110.00")
    expect tab.is_visible("Was called “Tear off old shingles”")
    expect changes(tab, label, ".net .number") == ["+$93.74"]
    expect tab.texts(css(".ledger dd")) == ["$17,135.50", "+$93.74"]
    expect tab.texts(css(".summary .total .number")) == ["$17,229.24"]
  })
}

test "a customer's new choices are shown apart from the revision, and accepted with it"
    with test_tabs {
  play(() => {
    job = revised()
    tab = job.customer_tab()
    tab.click("New gutters")
    tab.click("Chimney repair")
    expect changes(tab, "What your new choices change", "tbody strong")
      == ["+$1,140.00", "−$1,881.50"]
    expect tab.texts(css(".ledger dd")) == ["$17,135.50", "+$817.44", "−$741.50"]
    expect tab.is_visible("Your price stays $17,135.50 unless you accept this.")
    tab.click("Every line of the new price")
    expect tab.texts(css(".summary .bill .number"))
      == ["$2,000.00", "$650.00", "$2,640.00", "$1,884.00", "$8,280.00", "$1,140.00", "$617.44"]
    tab.click("Review and accept")
    expect tab.has_text(css("dialog"), "the $17,135.50 that you accepted, a difference of +$75.94.")
    tab.type("Type your name to sign", "Ann Lee")
    tab.click("Accept and sign")
    expect total(tab) == "$17,211.44"
    tab.click("Version 2 took the price from $17,135.50 to $17,211.44 on Mar 1, 2027")
    expect changes(tab, "What version 2 changed", ".net .number") == ["+$75.94"]
  })
}

test "a revision says when it drops a chosen option, or changes the terms" with test_tabs {
  play(() => {
    job = accepted()
    sheet = job.sheet()
    job.roofer.send(Server.drafting.remove_option(job.id, Seen.of(sheet.options[3])))
    job.roofer.send(Server.drafting.remove_work(job.id, Seen.of(job.sheet().work[6])))
    new_terms = drafting.Wording { ..sheet.wording, title: "Other", terms: "Pay in advance." }
    _ = job.roofer.send(Server.drafting.reword(job.id, Edit.of(sheet.wording, new_terms)))
    job.issue()
    tab = job.customer_tab()
    expect tab.is_visible("No longer in your choice: New gutters.")
    expect tab.texts(css(".rewording > h3")) == ["Title Reworded", "Terms Reworded"]
    expect tab.texts(css("h1")) == ["New roof"]
    expect tab.texts(css(".ledger dd")) == ["$17,135.50", "−$1,881.50"]
  })
}

test "an extra that becomes always included isn't priced with the shared work again"
    with test_tabs {
  play(() => {
    job = accepted()
    job.change_option(gutters, it => it.kind = :always)
    job.issue()
    tab = job.customer_tab()
    expect tab.texts(css(".option.chosen .price")) == ["$6,974.00", "$1,881.50", "+$8,280.00"]
    expect tab.texts(css(".option.chosen .sharing")).map(it => Text(it.cut(' ').0)) == ["$2,450.00"]
    expect tab.texts(css(".summary .total .number")) == ["$17,135.50"]
  })
}

test "a customer keeps their accepted price" with test_tabs {
  play(() => {
    tab = revised().customer_tab()
    tab.click("Keep my accepted price")
    tab.click("Yes, decline")
    expect tab.is_visible("Revision declined") and tab.is_visible("The work that's agreed")
    expect tab.texts(css("article .total .number")) == ["$17,135.50"]
  })
}

test "a long revision can be read to its last line" with test_tabs {
  play(() => {
    job = accepted()
    for number in 1..=60 {
      job.roofer.send(Server.drafting.add_work(job.id, drafting.WorkForm {
        ..rotten_boards(),
        name: "Board {number}",
      }))
    }

    job.issue()
    tab = job.customer_tab()
    tab.hover(css(".net"))
    expect tab.has_text(css(".changes"), "Board 60")
      and tab.texts(css(".net .number")) == ["+$37,046.40"]
  })
}

// ## When nothing is chosen

const choose_one = "Choose at least one option to accept."
const are_checked = "Your accepted options are checked below."

test "both sides are told what's next when a revision leaves no accepted option" with test_tabs {
  play(() => {
    job = accepted()
    job.cut_down([chimney])
    office = job.office_tab()
    office.click("Issue revision")
    expect not office.has_text(css("dialog"), "$0.00")
    expect office.is_visible(
      "None of the options that they accepted is left. Their accepted price of $17,135.50 stands until they pick another option and accept."
    )
    office.click("Issue it")

    tab = job.customer_tab()
    expect tab.is_visible(choose_one) and tab.is_disabled("Review and accept")
    expect tab.count(css(".summary :is(.total, .new-balance, .deposit, details)")) == 0
    expect not tab.has_text(css("main"), are_checked)
    tab.click("Chimney repair")
    expect not tab.is_visible(choose_one) and not tab.has_text(css("main"), are_checked)
    expect tab.texts(css(".summary :is(.total .number, .new-balance strong)"))
      == ["$2,940.00", "$2,940.00"]
    tab.click("Review and accept")
    expect tab.has_text(css("dialog"), "a difference of −$14,195.50.")
    tab.type("Type your name to sign", "Ann Lee")
    tab.click("Accept and sign")
    expect total(tab) == "$2,940.00"
  })
}

test "a revision stops saying that the accepted options are checked once none is" with test_tabs {
  play(() => {
    job = accepted()
    job.cut_down([gutters, chimney])
    job.issue()
    tab = job.customer_tab()
    for is_checked in [true, false, true] {
      expect tab.has_text(css("main"), are_checked) == is_checked
      tab.click(css("input[aria-label='New gutters']"))
    }
  })
}

test "a first version that's all extras says to choose one, whenever none is ticked"
    with test_tabs {
  play(() => {
    job = drafted()
    job.cut_down([gutters, chimney])
    job.issue()
    tab = job.customer_tab()
    for is_empty in [true, false, true] {
      expect tab.is_visible(choose_one) == is_empty
      tab.click("New gutters")
    }
  })
}

test "work that only two ticked extras share is in neither's price, but is in the total"
    with test_tabs {
  play(() => {
    job = drafted()
    job.cut_down([gutters, chimney])
    job.issue()
    tab = job.customer_tab()
    for option in ["New gutters", "Chimney repair"] { tab.click(option) }
    expect tab.texts(css(".option .price")) == ["+$2,531.50", "+$1,140.00"]
    expect total(tab) == "$5,471.50"
    expect tab.is_visible("Doing these together saves you $1,800.00.")
  })
}

test "a roofer is only promised a price that can be accepted, and a disabled button says why"
    with test_tabs {
  set_time_limit(5m)
  var kept: List<Int> = [chimney]
  if each(false, true) { kept.push(roof) }
  if each(false, true) { kept.extend([standard, impact]) }
  if each(false, true) { kept.push(gutters) }

  play(() => {
    job = accepted()
    job.cut_down(kept)
    office = job.office_tab()
    office.click("Issue revision")
    promises = office.texts(css("dialog p")).filter(it => it.contains("if they accept"))
    job.issue()

    tab = job.customer_tab()
    price = tab.texts(css(".summary .total .number")).join("")
    expect if tab.is_disabled("Review and accept") {
      promises.is_empty()
    } else {
      promises == ["Their price would go from $17,135.50 to {price}, if they accept."]
    }

    for extra in job.sheet().offer.options.filter(it => it.kind is :extra) {
      expect tab.is_disabled("Review and accept") == tab.is_visible(choose_one)
      tab.click(css("input[aria-label='{extra.name}']"))
    }
  })
}
