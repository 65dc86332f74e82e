// Who is mailed a link to choose a password, how often, and how long it lasts.
//
// Being invited sends a link that lasts a week. After that, anyone may ask for a new one:
// - An invited customer gets one that lasts another week, however long ago they were invited.
// - An invited roofer or owner gets one for what's left of their week, and none after that, so that
//   an old invitation can't come back with its role.
// - Someone who has a password gets one that lasts an hour.
// - Someone who is disabled, or has no account, gets none.
//
// A request sends nothing within ten minutes of a link that's unused. Its reply is the same for
// every address and takes as long, so it can't be used to look for members.
//
// Stet's library treats every invitee as this treats a roofer. The rest of this file is what it
// takes to give customers longer.
import error
import server/backend { Session, Staff, Tx }
import server/backend_password_reset
import server/jobs { Queue }
import server/members { Member }
import server/password_reset
import server/rules
import server/store
import ./access
import ./account_mail
import ./state { database, State }

// src/account_mail.stet gives the two lifetimes in words.
const invitation_lifetime = 24h * 7
const reset_lifetime = 1h
const between_links = 10m

// Someone who has been invited, and has yet to choose a password. Those who were invited before
// this was saved have no row until they ask for a link as a customer.
pub type Invitee {
  invitation_ends_at: Moment,  // This only holds back a roofer or an owner.
  last_link_at: Moment,
}

pub Invitee is store.Row

// Mails the links that are queued below, until the server stops.
pub fn send_links() {
  account_mail.send_links(database, reset_lifetime, invitation_lifetime)
}

// ## Inviting

// Adds a member, or finds the one who is already invited, and starts their week.
pub fn begin(edit db: State, edit tx: Tx, staff: Staff, email: Str) -> Member {
  member = password_reset.invite(edit tx, email, members.as_staff(staff), database)
  invitation_ends_at = tx.now + invitation_lifetime
  db.invitees.put(member.id, Invitee { invitation_ends_at, last_link_at: tx.now })
  member
}

pub fn withdraw(edit db: State, edit tx: Tx, staff: Staff, member_id: Str) {
  members.withdraw_invitation(edit tx, member_id, members.as_staff(staff), database)
  db.invitees.remove(member_id)
}

// ## Asking for a link

pub fn request_link(session: Session, email: Str) {
  if database.members().by_name(email) is some(member) and is_misjudged_by_library(member) {
    // With no address, the library mails nobody, but still counts the request against the caller.
    backend_password_reset.request(session, "", database)
    save_request(email, renew)
  } else {
    backend_password_reset.request(session, email, database, min_interval: between_links)
    save_request(email, note_library_link)
  }
}

// The library would mail an invitee a link that ends when their last one does. That's too soon for
// a customer, and too late for someone who asked as a customer and was then promoted.
fn is_misjudged_by_library(member: Member) -> Bool {
  is_invited_customer(member) or has_lapsed(database.state(), member, Clock.now())
}

fn is_invited_customer(member: Member) -> Bool {
  member.invited and not member.disabled and not access.is_roofer(member.role)
}

// Whether a roofer's or an owner's week is over, even if they hold a link that has longer to run.
fn has_lapsed(db: State, member: Member, now: Moment) -> Bool {
  access.is_roofer(member.role)
    and db.invitees.get(member.id) is some(it)
    and now >= it.invitation_ends_at
}

fn save_request(email: Str, for_member: fn(edit State, edit Tx, Member) fails error.Error) {
  database.change(rules.no_caller(), (db, tx) => {
    // Every request writes to the disk, or a slower reply would give an invited customer away.
    db.link_requests += 1
    member = tx.members.by_name(email) else return
    for_member(edit db, edit tx, member)
  })
}

// Mails an invited customer a link that's good for another week, and anyone else nothing.
fn renew(edit db: State, edit tx: Tx, member: Member) {
  if not is_invited_customer(member) { return }
  earlier = db.invitees.get(member.id)
  if earlier is some(it) and tx.now < it.last_link_at + between_links { return }

  // With no row, nothing says when they were invited, so their week is taken to be over.
  invitation_ends_at = earlier?.invitation_ends_at else tx.now
  db.invitees.put(member.id, Invitee { invitation_ends_at, last_link_at: tx.now })
  password_reset.queue_code(edit tx, member.id, database)
}

// `renew` has to know of the library's link too, if they're made a customer within ten minutes.
fn note_library_link(edit db: State, edit tx: Tx, member: Member) {
  if members.ResetMails {}.count_for(tx, member.id) > 0 {
    _ = db.invitees.update(member.id, it => { it.last_link_at = tx.now })
  }
}

// ## Using a link

// This runs in the change that sets the password, so a refusal leaves that unset.
pub fn use_link(edit db: State, member: Member, now: Moment) {
  if has_lapsed(db, member, now) {
    // These are the library's words and code for any other link that has expired.
    fail error.bad_request("This link has been used or has expired.", code: "bad-link")
  }

  db.invitees.remove(member.id)
}
