// Right-to-left letters, and invisible characters such as U+202E, reorder the words beside them
// unless they're in an isolate. A page's text is in order either way, so these look for the
// isolate.
import calls { Edit }
import test_tabs { BrowserTab, css }
import server/scenarios
import ../share/words { reading }
import ./conversation
import ./helpers { accepted }
import ./main { play }
import ./account

with scenarios

fn readings(tab: BrowserTab, selector: Str) -> List<Text> {
  tab.texts(css(selector)).map(it => reading(it))
}

test "a customer's name leaves her address, the history and the rest in order" with test_tabs {
  play(() => {
    (job, name) = (accepted(), each("سارة حداد", "Ann\u{202E}"))
    _ = job.ann.send(Server.account.rename(Edit.of("ann", name)))
    job.ann.send(Server.conversation.write(job.id, "Thank you", none))
    job.issue()

    (office, home) = (job.office_tab(), job.customer_tab())
    for tab in [office, home] {
      expect tab.has_text(css("hgroup"), name)
      for is_printing in [true, false] {
        tab.set_printing(is_printing)
        expect readings(tab, "hgroup span:first-child") == ["[] · 12 Elm Street"]
      }

      expect readings(tab, ".milestone > span")[1] == "[] accepted version 1 for $17,135.50"
      expect readings(tab, ".bubble small") == ["[] · Mar 1, 2027, 9:00 AM"]
    }

    office.click("More")
    office.click("Give more time")
    expect readings(office, "dialog h2") == ["Give [] more time for version 2"]
  })
}
