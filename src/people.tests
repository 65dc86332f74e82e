import calls { Seen }
import test_tabs { css, open_tab }
import server/scenarios { TestClient, anonymous, checkpoint, wait }
import ./account { mailed_code, signed_in }
import ./book
import ./helpers { Job, issued_to_invitee }
import ./main { play }
import ./office
import ./people
import ./proposals
import ./reset
import ./roles { Role }

// Returns someone whom the owner has invited, and their account's id.
pub fn invited(name: Str, role: Role = :customer) -> (TestClient, Text) {
  (owner, since) = (signed_in("owner"), checkpoint())
  _ = owner.send(Server.people.invite(name, "{name}@example.com", role))
  anonymous().send(Server.reset.set_password(mailed_code(name, since), "a-password"))
  (signed_in(name), id_of(owner, name))
}

// Invites a customer who has yet to choose a password, so their client isn't signed in.
pub fn invitee(roofer: TestClient, name: Str) -> (TestClient, Text) {
  (anonymous(), roofer.send(Server.people.invite(name, "{name}@example.com", :customer)))
}

fn id_of(roofer: TestClient, name: Str) -> Text {
  everyone = roofer.send(Server.people.list())
  copy (everyone.first_where(it => it.email == "{name}@example.com") else panic("not listed")).id
}

test "an owner invites someone as a roofer, demotes them, and disables them"
    with scenarios, test_tabs {
  play(() => {
    (office, since) = (signed_in("owner").open_tab("/account"), checkpoint())
    office.click("People")
    office.type("Their name", "ann")
    office.type("Their email", "ann@example.com")
    office.type("Their role", "roofer")
    office.click("Invite")
    anonymous().send(Server.reset.set_password(mailed_code("ann", since), "a-password"))

    ann = signed_in("ann")
    expect ann.send(Server.people.list()).size == 2
    office.click("Change ann@example.com")
    office.click("Make customer")
    expect ann.send(Server.people.list()) fails e and e.kind is :forbidden
    office.click("Change ann@example.com")
    office.click("Disable")
    expect ann.send(Server.people.list()) fails e and e.kind is :signed_out
  })
}

test "a roofer can't give a role, or change their equals or an owner" with scenarios {
  play(() => {
    ((ann, _), (_, bo_id)) = (invited("ann", :roofer), invited("bo", :roofer))
    inviting = Server.people.invite("cy", "cy@example.com", :roofer)
    why = "You aren't allowed to do that."
    expect ann.send(inviting) fails e and e.kind is :forbidden and e.message == why
    expect ann.send(Server.people.set_role(bo_id, :customer)) fails e and e.message == why
    for person in ann.send(Server.people.list()) {
      expect ann.send(Server.people.set_disabled(person.id, true)) fails e and e.kind is :forbidden
    }
  })
}

test "an owner can disable another, even the first, but not themselves" with scenarios {
  play(() => {
    ((ann, ann_id), first) = (invited("ann", :owner), signed_in("owner"))
    ann.send(Server.people.set_disabled(id_of(ann, "owner"), true))
    expect first.send(Server.people.list()) fails e and e.kind is :signed_out
    expect ann.send(Server.people.set_disabled(ann_id, true)) fails e and e.kind is :forbidden
  })
}

fn invitees(roofer: TestClient) -> List<(Text, Role)> {
  roofer.send(Server.people.list()).filter(it => it.is_invited).map(it => (copy it.name, it.role))
}

test "an invited roofer's address can't be invited as a customer, from either form"
    with scenarios, test_tabs {
  play(() => {
    (owner, since) = (signed_in("owner"), checkpoint())
    _ = owner.send(Server.people.invite("Rae", "rae@example.com", :roofer))
    code = mailed_code("rae", since)

    is_from_people = each(true, false)
    tab = owner.open_tab(if is_from_people { "/people" } else { "/" })
    if not is_from_people {
      tab.click("New proposal")
      tab.type("Job", "Cy's roof")
      tab.click("New customer")
    }

    tab.type("Their name", "Cy")
    tab.type("Their email", "rae@example.com")
    tab.click(if is_from_people { "Invite" } else { "Start the draft" })
    expect invitees(owner) == [("Rae", :roofer)] and owner.send(Server.book.list()).is_empty()
    expect tab.is_visible("That address is already invited, with the role of roofer.")

    wait(1m)
    expect since.outgoing_calls("MAIL").size == 1
    anonymous().send(Server.reset.set_password(code, "a-password"))
    expect signed_in("rae").send(Server.account.is_roofer())
  })
}

test "an invited customer's address can be invited again, but only as a customer" with scenarios {
  play(() => {
    owner = signed_in("owner")
    id = owner.send(Server.people.invite("Cy", "cy@example.com", :customer))
    expect owner.send(Server.people.invite("Rae", "cy@example.com", :roofer)) fails e
      and e.message == "That address is already invited, with the role of customer."
    expect owner.send(Server.people.invite("Cy Young", "cy@example.com", :customer)) == id
    expect invitees(owner) == [("Cy Young", :customer)]
  })
}

test "a roofer is told an invited address's role too, however they spell it" with scenarios {
  play(() => {
    _ = signed_in("owner").send(Server.people.invite("Al", "al@example.com", :owner))
    expect invited("rae", :roofer).0
        .send(Server.people.invite("Cy", "Al@Example.com", :customer)) fails e
      and e.message == "That address is already invited, with the role of owner."
  })
}

type Account = waiting | lapsed | disabled | joined

test "no invitation changes anyone's role, and one that's refused changes nothing" with scenarios {
  set_time_limit(2m)
  play(() => {
    (role, state) = (each(Role.all), each(Account.all))
    (owner, sam, since) = (signed_in("owner"), invited("sam", :roofer).0, checkpoint())
    id = owner.send(Server.people.invite("Rae", "rae@example.com", role))
    code = mailed_code("rae", since)
    match state {
      :waiting => {}
      :lapsed => wait(24h * 8)
      :disabled => owner.send(Server.people.set_disabled(id, true))
      :joined => anonymous().send(Server.reset.set_password(code, "a-password"))
    }

    for inviter in [copy owner, sam] {
      for email in ["rae@example.com", "RAE@Example.com", " rae@example.com "] {
        for new_role in Role.all {
          before = owner.send(Server.people.list())
          status =
            inviter.post_call(Server.people.invite("A {new_role.name}", email, new_role)).status()
          after = owner.send(Server.people.list())
          expect after.map(it => (copy it.id, it.role)) == before.map(it => (copy it.id, it.role))
          expect if status == 200 { new_role == role } else { status < 500 and after == before }
        }
      }
    }
  })
}

test "an invitation isn't withdrawn until its open proposal has been" with scenarios, test_tabs {
  play(() => {
    job = issued_to_invitee()
    tab = job.roofer.open_tab("/people")
    tab.click("Change ann@example.com")
    tab.click("Withdraw invitation")
    expect tab.is_visible("ann@example.com")
      and tab.has_text(css("body"), "“New roof” is still open")

    job.withdraw(1)
    tab.click("Change ann@example.com")
    tab.click("Withdraw invitation")
    expect not tab.is_visible("ann@example.com")
  })
}

test "a proposal that's been taken back doesn't hold up withdrawing an invitation" with scenarios {
  play(() => {
    job = issued_to_invitee()
    job.take_back()
    job.roofer.send(Server.people.withdraw(job.customer_id))
    expect job.summary().customer == "ann" and job.summary().status is :taken_back
  })
}

test "an address that's invited again after a withdrawal gets none of its old proposals"
    with scenarios, test_tabs {
  play(() => {
    job = issued_to_invitee("bo")
    job.withdraw(1)
    job.roofer.send(Server.people.withdraw(job.customer_id))
    wait(1m)  // So that no earlier mail is still on its way.

    (bo, _) = invited("bo")
    expect bo.send(Server.proposals.mine()).is_empty()
    expect bo.open_tab("/proposals/{job.id}").texts(css("h1")) == ["There's no such proposal."]
    expect job.roofer.send(Server.book.list()).map(it => (copy it.customer, Text(it.status.label)))
      == [("bo", "Withdrawn")]
  })
}

type Step =
  | invite_again
  | withdraw_invitation
  | set_disabled(Bool)
  | set_role(Role)
  | issue
  | withdraw_version
  | next_day

type Steps = List<Step> where it.size <= 8

// Returns the reply's status, since a step may fairly be refused.
fn try_step(owner: TestClient, job: Job, step: Step) -> Int {
  basis = job.summary().basis
  reply = match step {
    :invite_again => owner.post_call(Server.people.invite("ann", "ann@example.com", :customer))
    :withdraw_invitation => owner.post_call(Server.people.withdraw(job.customer_id))
    :set_disabled(is_disabled) =>
      owner.post_call(Server.people.set_disabled(job.customer_id, is_disabled))
    :set_role(role) => owner.post_call(Server.people.set_role(job.customer_id, role))
    :issue => owner.post_call(Server.office.issue(Seen.of(basis), "", 1))
    :withdraw_version => owner.post_call(job.withdrawing(basis.versions))
    :next_day => {
      wait(24h)
      return 200
    }
  }

  reply.status()
}

test "a customer can always be let in to a proposal that awaits their answer" (steps: Steps)
    with scenarios {
  set_time_limit(5m)
  play(() => {
    (job, owner) = (issued_to_invitee(), signed_in("owner"))
    for step in steps { expect try_step(owner, job, step) < 500 }
    if job.summary().status is :waiting {
      _ = try_step(owner, job, :set_disabled(false))
      wait(1m)  // So that no earlier link is still on its way.
      role = owner.send(Server.people.list()).first_where(it => it.id == job.customer_id)?.role
      (ann, _) = invited("ann", role else panic("her account has gone"))
      expect ann.send(Server.proposals.mine()).map(it => copy it.id) == [copy job.id]
    }
  })
}
