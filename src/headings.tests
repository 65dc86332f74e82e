// Which title and address a job goes by, on each screen and on paper.
import test_tabs { BrowserTab, css }
import server/scenarios
import ./helpers { Job, accepted, drafted, with_gutters }
import ./main { play }

with scenarios

const elm_street = ("New roof", "12 Elm Street")
const oak_road = ("Roof and garage", "14 Oak Road")

// A browser also prints the tab's title, at the top of each sheet.
fn expect_heading(tab: BrowserTab, job: (Str, Str)) {
  (title, address) = job
  for is_printing in [true, false] {
    tab.set_printing(is_printing)
    expect tab.texts(css("h1, hgroup span:first-child")) == [Text(title), "ann · {address}"]
    expect tab.title() == title
  }
}

fn Job.expect_in_book(self, job: (Str, Str)) {
  expect @roofer.open_tab("/").texts(css("tbody .titled > *")) == [Text(job.0), Text(job.1)]
}

fn Job.expect_on_both_sides(self, job: (Str, Str)) {
  expect_heading(@office_tab(), job)
  expect_heading(@customer_tab(), job)
  @expect_in_book(job)
}

test "a signed job keeps its title and address, whatever becomes of a draft that changes them"
    with test_tabs {
  set_time_limit(2m)
  play(() => {
    job = accepted()
    job.retitle("Roof and garage", "14 Oak Road")
    job.expect_on_both_sides(elm_street)

    tab = job.office_tab()
    tab.set_printing(true)
    expect tab.texts(css(".signature")) == ["Ann Lee"]
    expect not tab.has_text(css("body"), "garage") and not tab.has_text(css("body"), "Oak Road")
    tab.set_printing(false)
    for name in ["Draft (changed)", "Preview"] {
      tab.click(name)
      expect_heading(tab, oak_road)
      expect tab.count(css(".signature")) == 0
    }

    tab.click("With the customer")
    expect_heading(tab, elm_street)

    job.issue()
    job.expect_on_both_sides(elm_street)
    job.decline(2)
    job.expect_on_both_sides(elm_street)
    job.withdraw(2)
    job.expect_on_both_sides(elm_street)
    job.finish()
    job.expect_on_both_sides(elm_street)
  })
}

test "a signed job takes a revision's title and address once that's accepted" with test_tabs {
  play(() => {
    job = accepted()
    job.retitle("Roof and garage", "14 Oak Road")
    job.issue()
    job.accept(with_gutters(2))
    job.expect_on_both_sides(oak_road)
  })
}

test "an unsigned job goes by its latest version, and by its draft until it has one"
    with test_tabs {
  play(() => {
    job = drafted()
    job.retitle("Porch", "1 Ash Lane")
    job.expect_in_book(("Porch", "1 Ash Lane"))

    job.retitle("New roof", "12 Elm Street")
    job.issue()
    job.retitle("Roof and garage", "14 Oak Road")
    job.expect_on_both_sides(elm_street)
    job.issue()
    job.expect_on_both_sides(oak_road)
  })
}
