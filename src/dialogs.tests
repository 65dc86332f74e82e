// A draft's dialogs only open when someone asks for them.
import calls { Seen }
import test_tabs { BrowserTab, css }
import server/scenarios { wait }
import ./drafting
import ./estimate { roof }
import ./helpers { Job, issued }
import ./main { play }
import ./people { invited }

with scenarios

table Part | label: Str            | dialog: Str   | removal: Str {
  work     | "Edit Scaffolding"    | "Edit work"   | "Remove work"
  option   | "Edit Chimney repair" | "Edit option" | "Remove option"
}

fn open_dialogs(tab: BrowserTab) -> List<Text> { tab.texts(css("dialog h2")) }

test "resetting the draft brings back what was removed, and opens no dialog" with test_tabs {
  set_time_limit(2m)
  play(() => {
    (job, part, is_by_another) = (issued(), each(Part.all), each(false, true))
    tab = job.office_tab()
    tab.click("Draft")
    for target in [part.label, part.removal, "Remove"] { tab.click(target) }
    expect not tab.is_visible(part.label)
    if is_by_another {
      Job { ..job, roofer: invited("sam", :roofer).0 }.reset_draft(1)
      wait(15s)
    } else {
      for target in ["More", "Reset the draft to version 1", "Replace"] { tab.click(target) }
    }

    expect open_dialogs(tab).is_empty()
    expect tab.has_text(css("tr:has([aria-label='Edit Scaffolding'])"), "$1,800.00")
    tab.click(part.label)
    expect open_dialogs(tab) == [Text(part.dialog)]
  })
}

// The ways in which a row can go while its dialog is open.
type Going = removed_here | removed_with_a_lost_reply | removed_by_another | reset_away

fn Job.remove(self, part: Part) {
  sheet = @sheet()
  @roofer.send(match part {
    :work => Server.drafting.remove_work(@id, Seen.of(sheet.work[0]))
    :option => Server.drafting.remove_option(@id, Seen.of(sheet.options[4]))
  })
}

test "a dialog that closed with its row stays closed, however that went" with test_tabs {
  set_time_limit(2m)
  play(() => {
    (job, part, going) = (issued(), each(Part.all), each(Going.all))
    sams = Job { ..job, roofer: invited("sam", :roofer).0 }
    if going is :reset_away {
      sams.remove(part)
      if part is :option {
        sams.change_work(sams.sheet().work[7].id, it => it.needed_by = [roof])
      }

      sams.issue()
      sams.reset_draft(1)
    }

    tab = job.roofer.open_tab("/office/{job.id}?tab=draft")
    tab.click(part.label)
    match going {
      :removed_here | :removed_with_a_lost_reply => {
        tab.click(part.removal)
        if going is :removed_with_a_lost_reply { tab.set_network(:lost_reply(1)) }
        tab.click("Remove")
      }
      :removed_by_another => sams.remove(part)
      :reset_away => sams.reset_draft(2)
    }

    wait(15s)
    expect open_dialogs(tab).is_empty() and not tab.is_visible(part.label)
    sams.reset_draft(1)
    wait(15s)
    expect open_dialogs(tab).is_empty() and tab.is_visible(part.label)

    // One that was asked for stays open while its row is there.
    tab.click(part.label)
    sams.reset_draft(1)
    wait(15s)
    expect open_dialogs(tab) == [Text(part.dialog)]
  })
}
