// The company's details, which anyone may read.
import calls { Edit }
import server/backend { Staff, User }
import ../share/words { Name, ShortText }
import ./access
import ./state { Company, State }

pub data Details { name: Name, phone: ShortText = "", license: ShortText = "" }

fn Details.new(saved: Company) -> Details {
  Details { name: saved.name, phone: saved.phone, license: saved.license }
}

export query details(_user: User?, db: State) -> Details by anyone { Details(db.company) }

export mutation update(staff: Staff, edit db: State, change: Edit<Details>) -> Details {
  access.check_may_change_company(staff)
  Details { name, phone, license } = change.over(Details(db.company))
  db.company = Company { name, phone, license }
  Details(db.company)
}
