// What roofers and owners do to other people's accounts. Each can change those of a lower rank, and
// owners can also demote or disable each other. Nobody can change their own, so an owner is always
// left.
//
// Nothing here sets a password or an address, since whoever can do that can sign in as anyone, and
// read what's private to them. People choose their own passwords, by a link that's mailed to them.
import calls
import server/backend { After, Staff, Tx }
import server/members
import ../share/words { isolated }
import ./access
import ./account
import ./account { UserName }
import ./account_mail
import ./invitations
import ./proposal { Proposal }
import ./roles
import ./roles { Role }
import ./state { database, State }

// If the role went to whoever joined first, a stranger could take over a new server. If no owner
// can sign in, a new ADMIN_EMAIL adds another, who can then disable the old ones.
pub fn add_first_owner() {
  members.add_admin_from_env_with(
    "ADMIN_EMAIL",
    "ADMIN_PASSWORD",
    database,
    Role.owner.rank(),
    (draft, owner) => { draft.state.names.insert(owner.id, "Owner") },
  )
}

pub data Person {
  key id: Text,
  name: Text,
  email: Text,
  role: Role,
  is_invited: Bool,
  is_disabled: Bool,
  may_change: Bool,
}

export query list(staff: Staff) -> List<Person> {
  database.members().list().items.map(member => Person {
    id: member.id,
    name: account.name_of(database.state(), member.id),
    email: member.name,
    role: roles.with_rank(member.role),
    is_invited: member.invited,
    is_disabled: member.disabled,
    may_change: access.may_change_account(staff, member),
  })
}

// Adds a member, mails them a link, and returns their id. Until they've used it, inviting them
// again in the same role sends a new one. Checking the mail settings needs a port, which a
// transaction can't use. So this returns `After`, and Invitation's `save` is the transaction.
export mutation invite(
  _: Staff,
  name: UserName,
  email: Text,
  role: Role,
) -> After<Invitation, Text> {
  account_mail.check_can_send()
  After(Invitation { name, email, role })
}

data Invitation { name: UserName, email: Text, role: Role }

Invitation is backend.Change {
  fn save(self, staff: Staff, edit db: State, edit tx: Tx) -> Text {
    if @role is not :customer { access.check_may_give_roles(staff) }
    if tx.members.by_name(@email) is some(it) and it.invited and it.role != @role.rank() {
      role = roles.with_rank(it.role)
      fail calls.invalid(
        "That address is already invited, with the role of {role.name}.",
        field: "email",
      )
    }

    member = invitations.begin(edit db, edit tx, staff, @email)
    members.set_role(edit tx, member.id, @role.rank(), members.as_staff(staff), database)
    db.names.put(member.id, @name)
    member.id
  }
}

// Removes someone who hasn't accepted, which ends their link and frees their address.
export mutation withdraw(staff: Staff, edit db: State, edit tx: Tx, id: Text) {
  invitations.withdraw(edit db, edit tx, staff, id)
  proposal_ids = db.proposals.all_with_key(it => it.customer, id).keys()
  for proposal_id in proposal_ids {
    check_is_closed(access.in_office(db, staff, proposal_id).proposal, tx.now)
  }

  if proposal_ids.is_empty() { db.names.remove(id) }
}

// Inviting the address again would make a new account, which has none of this one's proposals.
fn check_is_closed(proposal: Proposal, now: Moment) {
  if proposal.has_open_version(now) {
    title = proposal.offer_in_force().title
    fail calls.invalid(
      "“{isolated(title)}” is still open for them. Withdraw it first, or invite them again."
    )
  }
}

export mutation set_role(staff: Staff, edit _db: State, edit tx: Tx, id: Text, role: Role) {
  access.check_may_give_roles(staff)
  members.set_role(edit tx, id, role.rank(), members.as_staff(staff), database)
}

// For someone who has left. They're signed out and can't sign in, and their rows stay.
export mutation set_disabled(
  staff: Staff,
  edit _db: State,
  edit tx: Tx,
  id: Text,
  is_disabled: Bool,
) {
  if is_disabled {
    members.disable(edit tx, id, members.as_staff(staff), database)
  } else {
    members.enable(edit tx, id, members.as_staff(staff), database)
  }
}
