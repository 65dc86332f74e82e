import test_tabs { BrowserTab, css }
import server/scenarios
import ./helpers { drafted }
import ./drafting
import ./estimate { scaffolding }
import ./main { play }

with scenarios

fn cells(tab: BrowserTab, name: Str) -> List<Text> {
  tab.texts(css("tr:has([aria-label='Edit {name}']) .numeric"))
}

test "a roofer adds work that two options share, and sees its figures" with test_tabs {
  play(() => {
    tab = drafted().office_tab()
    expect tab.texts(css(".option-list .number"))
      == ["$6,974.00", "$8,280.00", "$11,100.00", "$4,331.50", "$2,940.00"]
    tab.click("Add work")
    tab.type("Name", "Fascia")
    tab.type("Quantity", "0")
    tab.type("Unit", "ft")
    tab.type("Our cost each", "6")
    tab.type("Price each", "9.99")
    tab.click(css("label", text: "Roof replacement"))
    tab.click(css("label", text: "New gutters"))
    tab.click("Add")
    expect tab.is_visible("Enter a quantity above 0, up to 100,000.")

    tab.type("Quantity", "10.5")
    expect tab.is_visible("The customer pays $104.90. It costs us $63.00, for a margin of 40%.")
    tab.click("Add")
    expect cells(tab, "Fascia") == ["10.5 ft", "$63.00", "$104.90", "40%"]
    expect tab.texts(css(".option-list .number"))
      == ["$7,078.90", "$8,280.00", "$11,100.00", "$4,436.40", "$2,940.00"]
  })
}

test "a roofer adds an alternative, and removes an option and some work" with test_tabs {
  play(() => {
    job = drafted()
    tab = job.office_tab()
    tab.click("Add option")
    tab.type("Name", "Slate")
    tab.type("How it's chosen", "alternative")
    tab.type("Alternative for", "Shingles")
    tab.click(css("label", text: "Scaffolding"))
    tab.click("Add")
    expect job.sheet().options[5].form == drafting.OptionForm {
      name: "Slate",
      kind: :alternative("Shingles"),
      work_ids: [scaffolding],
    }

    tab.click("Edit Chimney repair")
    tab.click("Remove option")
    tab.click("Remove")
    expect tab.is_visible("Not in any option")
    tab.click("Edit Repoint and flash chimney")
    tab.click("Remove work")
    tab.click("Remove")
    expect job.sheet().work.size == 7 and job.sheet().problems.is_empty()
  })
}

test "two roofers' changes to different parts of a line are both kept" with test_tabs {
  play(() => {
    job = drafted()
    tab = job.office_tab()
    tab.click("Edit Scaffolding")
    tab.type("Price each", "2000")
    job.change_work(scaffolding, it => it.unit_cost = 1200)
    for _ in 0..2 { tab.click("Save") }
    expect cells(tab, "Scaffolding") == ["1", "$1,200.00", "$2,000.00", "40%"]
  })
}

test "a roofer changes the title and the terms" with test_tabs {
  play(() => {
    tab = drafted().office_tab()
    tab.click("Edit title and terms")
    tab.type("Job", "Roof and porch")
    tab.type("Terms", "Pay when it's done.")
    tab.click("Save")
    expect tab.texts(css("h1")) == ["Roof and porch"] and tab.is_visible("Pay when it's done.")
  })
}
