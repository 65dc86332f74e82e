// A draft's dialogs only open when someone asks for them.
import calls { Seen }
import test_tabs { BrowserTab, css }
import server/scenarios { wait }
import ./drafting
import ./helpers { Job, issued }
import ./main { play }
import ./office
import ./people { invited }

with scenarios

table Part | label: Str            | dialog: Str   | removal: Str {
  work     | "Edit Scaffolding"    | "Edit work"   | "Remove work"
  option   | "Edit Chimney repair" | "Edit option" | "Remove option"
}

fn open_dialogs(tab: BrowserTab) -> List<Text> { tab.texts(css("dialog h2")) }

fn Job.reset_draft(self) {
  @rae.send(Server.office.restore(Seen.of(@summary().basis), 1))
}

test "resetting the draft brings back what was removed, and opens no dialog" with test_tabs {
  set_time_limit(2m)
  play(() => {
    (job, part, is_by_another) = (issued(), each(Part.all), each(false, true))
    tab = job.office_tab()
    tab.click("Draft")
    for target in [part.label, part.removal, "Remove"] { tab.click(target) }
    expect not tab.is_visible(part.label)
    if is_by_another {
      Job { ..job, rae: invited("sam", :roofer).0 }.reset_draft()
      wait(15s)
    } else {
      for target in ["More", "Reset the draft to version 1", "Replace"] { tab.click(target) }
    }

    expect open_dialogs(tab).is_empty()
    expect tab.has_text(css("tr:has([aria-label='Edit Scaffolding'])"), "$1,800.00")
    tab.click(part.label)
    expect open_dialogs(tab) == [Text(part.dialog)]
  })
}
