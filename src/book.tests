import test_tabs { css }
import server/scenarios
import ./helpers { revised }
import ./main { play }
import ./people { invited }

with scenarios

test "a roofer starts proposals for an existing customer and a new one" with test_tabs {
  play(() => {
    _ = invited("ann")
    tab = invited("rae", :roofer).0.open_tab("/")
    expect tab.has_text(css("main"), "No proposals yet")
    tab.click("New proposal")
    tab.type("Job", "New roof")
    tab.type("Customer", "ann")
    tab.click("ann (ann@example.com)")
    tab.click("Start the draft")

    tab.visit("/")
    tab.click("New proposal")
    tab.type("Job", "Leaking porch")
    tab.click("New customer")
    tab.type("Their name", "Bo")
    tab.type("Their email", "bo@example.com")
    tab.click("Start the draft")

    tab.visit("/")
    expect tab.texts(css("tbody .row-link")).sorted() == ["Leaking porch", "New roof"]
    expect tab.has_text(css("tr", showing: "Leaking porch"), "Bo")
    expect tab.texts(css(".stats dd")) == ["2", "0", "$0.00", "$0.00"]
  })
}

test "a proposal is only started by a roofer, and only for a customer" {
  play(() => {
    ((rae, rae_id), (ann, ann_id)) = (invited("rae", :roofer), invited("ann"))
    expect ann.send(Server.book.start(:blank, ann_id, "Mine", "")) fails e and e.kind is :forbidden
    expect ann.send(Server.book.list()) fails e and e.kind is :forbidden
    for id in [rae_id, "nobody"] {
      expect rae.send(Server.book.start(:blank, id, "Roof", "")) fails e
        and e.message == "Choose one of your customers."
    }
  })
}

test "the book counts an accepted price, and not a revision that's waiting" with test_tabs {
  play(() => {
    job = revised()
    _ = job.rae.send(Server.book.start(:blank, job.ann_id, "Porch", ""))
    tab = job.rae.open_tab("/")
    expect tab.texts(css(".stats dd")) == ["1", "1", "$17,135.50", "$6,237.90", "36% margin"]
    expect tab.texts(css("tbody .badge")) == ["Draft", "Revision waiting"]
    expect tab.texts(css("tbody .numeric")) == ["–", "–", "$17,135.50", "$6,237.90"]
  })
}
