// Who may see and do what. Queries and mutations get their private rows from these functions, and
// ask them whatever depends on a role.
//
// Stet does two things itself. An export that takes `Staff` refuses customers, and server/members
// refuses a change to an account that the caller may not change.
import calls
import server/backend { Staff, Tx, User }
import server/members { Member }
import server/private_rows { Private }
import ./estimate { Estimate }
import ./on_record
import ./proposal { Proposal }
import ./roles { Role }
import ./state { Message, office, State }

// ## Roles

// Claims and the store's rules compare ranks for themselves, so that a slip here can't be in both.
pub fn is_roofer(rank: Int) -> Bool { rank >= Role.roofer.rank() }  // An owner is a roofer too.
pub fn is_owner(rank: Int) -> Bool { rank >= Role.owner.rank() }

pub fn check_may_change_company(staff: Staff) {
  if not is_owner(staff.role) { fail calls.forbidden("Only an owner can do that.") }
}

pub fn check_may_give_roles(staff: Staff) {
  if not is_owner(staff.role) { fail calls.forbidden("You aren't allowed to do that.") }
}

// This tells the page what server/members will allow.
pub fn may_change_account(staff: Staff, member: Member) -> Bool {
  member.role < staff.role
    or (member.role == staff.role and is_owner(staff.role) and member.id != staff.id)
}

// ## Private rows

// Returns none if the row is neither the user's own nor one that they may see as a roofer.
pub fn as_user<T>(user: User, stored: Private<T>) -> read T? {
  from stored

  claim (result is not none) == (stored.owner == user.id or user.role >= Role.roofer.rank())

  stored.read(private_rows.read_as(if is_roofer(user.role) { stored.owner } else { user.id }))
}

// Only an export that refuses customers has a Staff to pass.
pub fn as_office<T>(_staff: Staff, stored: Private<T>) -> read T {
  from stored

  stored.read(private_rows.read_as(stored.owner)) else never
}

// ## Proposals

// A copy of a proposal, with what it takes to save it again.
pub data Folder { id: Text, customer_id: Text, proposal: Proposal }

pub fn Folder.save(self, edit db: State) { db.proposals.put(@id, Private(@customer_id, @proposal)) }

const missing = "There's no such proposal."

// Until it's issued, a proposal looks as missing as someone else's does. So does one that's been
// taken back, except to a roofer.
pub fn issued(db: State, user: User, id: Str) -> Folder {
  claim if succeeds {
    db.proposals.row(id) is some(row) and (row.owner == user.id or user.role >= Role.roofer.rank())
  }

  stored = db.proposals.get(id) else fail calls.not_found(missing)
  proposal = as_user(user, stored) else fail calls.not_found(missing)
  if proposal.versions.is_empty() { fail calls.not_found(missing) }
  if proposal.taken_back is not none and not is_roofer(user.role) { fail calls.not_found(missing) }
  Folder { id, customer_id: stored.owner, proposal }
}

// The proposals that have been issued to the user, and haven't been taken back.
pub fn own(db: State, user: User) -> List<Folder> {
  claim on_record.are_own_folders(db, user.id, result)

  ids = own_ids(db, user)
  var folders = List<Folder>()
  for done, id in ids {
    invariant every it in folders { on_record.is_own_folder(db, user.id, it) }
    invariant every i in 0..done {
      if on_record.is_issued_to(db, ids[i], user.id) {
        any it in folders { it.id == ids[i] }
      }
    }

    invariant every it in folders {
      every i in done..ids.size { it.id < ids[i] }
    }

    invariant folders.strictly_sorted((a, b) => a.id < b.id)

    folder = issued(db, user, id) catch _ { continue }
    if folder.proposal.taken_back is none { folders.push(folder) }  // They may be a roofer by now.
  }

  folders
}

// The index gives these in order already, but a proof doesn't know that.
fn own_ids(db: State, user: User) -> List<Text> {
  claim every id: Text { result.has(id) == (db.proposals.row(id)?.owner == user.id) }
  claim result.strictly_sorted((a, b) => a < b)

  db.proposals.all_with_key(it => it.customer, user.id).keys().sorted()
}

pub fn to_answer(db: State, user: User, tx: Tx, id: Str) -> Folder {
  folder = issued(db, user, id)
  if not may_answer(tx.user_id, folder) {
    fail calls.forbidden("Only the customer can answer a proposal.")
  }

  folder
}

pub fn may_answer(user_id: Str, folder: Folder) -> Bool { folder.customer_id == user_id }

pub fn in_office(db: State, staff: Staff, id: Str) -> Folder {
  stored = db.proposals.get(id) else fail calls.not_found(missing)
  Folder { id, customer_id: stored.owner, proposal: as_office(staff, stored) }
}

// For the mail, which is sent when nobody is signed in. This is all that it learns.
pub fn is_taken_back(db: State, id: Str) -> Bool {
  claim result == (on_record.saved(db, id)?.taken_back is not none)

  stored = db.proposals.get(id) else return false
  stored.read(private_rows.read_as(stored.owner))?.taken_back is not none
}

// ## Messages

// These take a Folder and not an id, so that a message is hidden whenever its proposal is.
pub fn messages(db: State, user: User, folder: Folder) -> List<Message> {
  db.messages_on(folder.id).filter_map(row => copy as_user(user, try row))
}

pub fn message(db: State, user: User, folder: Folder, number: Int) -> Message? {
  stored = try db.messages.get((copy folder.id, number))
  copy as_user(user, stored)
}

pub fn last_message(db: State, staff: Staff, id: Str) -> Message? {
  stored = try db.messages.get((Text(id), db.messages.count_under(id) - 1))
  as_office(staff, stored)
}

pub fn Folder.add_message(self, edit db: State, take added: Message) {
  db.messages.insert((copy @id, db.messages.count_under(@id)), Private(@customer_id, added))
}

// ## Estimates

pub fn estimate(db: State, staff: Staff, id: Str) -> Estimate {
  stored = db.estimates.get(id) else fail calls.not_found(missing)
  as_office(staff, stored)
}

pub fn save_estimate(edit db: State, _staff: Staff, id: Str, take edited: Estimate) {
  edited.count_edit()
  db.estimates.put(id, Private(office, edited))
}

// ## Adding and removing

pub fn add(edit db: State, staff: Staff, id: Str, customer_id: Str, take first: Estimate) {
  if db.proposals.has(id) or db.estimates.has(id) { panic("a random id is new") }
  save_estimate(edit db, staff, id, first)
  db.proposals.put(id, Private(customer_id, Proposal {}))
}

pub fn remove_unissued(edit db: State, staff: Staff, id: Str) {
  if in_office(db, staff, id).proposal != (Proposal {}) {
    fail calls.invalid("This proposal has been issued, so it's kept as a record.")
  }

  db.proposals.remove(id)
  db.estimates.remove(id)
}
