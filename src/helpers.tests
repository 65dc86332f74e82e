// What the scenes share.
import calls { Edit }
import test_tabs { BrowserTab }
import server/scenarios { TestClient }
import ./book
import ./drafting { WorkForm, WorkRow, Worksheet }
import ./estimate { roof }
import ./people { invited }

// Rae, who is a roofer, has drafted a typical re-roof for Ann.
pub data Job { rae: TestClient, ann: TestClient, ann_id: Text, id: Text }

pub fn drafted() -> Job {
  ((rae, _), (ann, ann_id)) = (invited("rae", :roofer), invited("ann"))
  id = rae.send(Server.book.start(:reroof, ann_id, "New roof", "12 Elm Street"))
  Job { rae, ann, ann_id, id }
}

pub fn Job.office_tab(self) -> BrowserTab { @rae.open_tab("/office/{@id}") }

pub fn rotten_boards() -> WorkForm {
  WorkForm {
    name: "Replace rotten boards",
    quantity: 6.5,
    unit: "sheets",
    unit_cost: 52,
    unit_price: 94.99,
    needed_by: [roof],
  }
}

pub fn Job.sheet(self) -> Worksheet { @rae.send(Server.drafting.worksheet(@id)) }

pub fn Job.row(self, work_id: Int) -> WorkRow {
  @sheet().work.first_where(it => it.id == work_id) else panic("it's in the draft")
}

pub fn Job.change_work(self, work_id: Int, change: fn(edit WorkForm)) {
  was = @row(work_id).form
  var now = copy was
  change(edit now)
  _ = @rae.send(Server.drafting.change_work(@id, work_id, Edit.of(was, now)))
}
