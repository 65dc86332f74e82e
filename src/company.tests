import test_tabs { css, open_tab }
import server/scenarios
import ./account { joined, signed_in }
import ./main { play }
import ./people { invited }

with scenarios

test "the owner names the company, and visitors and customers see that" with test_tabs {
  play(() => {
    tab = signed_in("owner").open_tab("/company")
    tab.type("Company name", "Slate & Daughters")
    tab.click("Save")
    expect open_tab("/", browser: "visitor").texts(css("h1")) == ["Slate & Daughters"]
    expect joined("ann").open_tab("/").texts(css(".brand")) == ["Slate & Daughters"]
  })
}

test "nobody else can change the company's details" {
  play(() => {
    renaming = Server.company.update(Edit.of(Details(Company {}), Details { name: "Mine" }))
    expect joined("ann").send(renaming) fails e and e.kind is :forbidden
    expect invited("rae", :roofer).0.send(renaming) fails e
      and e.message == "Only an owner can do that."
  })
}
