// Choosing a password by a mailed link, for someone who has forgotten theirs or has been invited.
import calls
import error
import server/backend { Password, Session, Tx }
import server/backend_password_reset
import server/jobs { Queue }
import server/members { Member }
import server/password_reset
import server/rules
import ./account_mail
import ./roles { Role }
import ./state { database, Invitee, State }

const between_links = 10m

// This succeeds whether or not the address has an account, so it can't be used to look for members.
export mutation send_link(edit session: Session, email: Text) by anyone {
  account_mail.check_can_send()

  // The library mails an invitee a link that ends when their last one does, whatever their role.
  // Where that's wrong it's given no address, and just counts the request against the caller.
  is_left_out = database.members().by_name(email) is some(it)
    and (is_invited_customer(it) or has_lapsed(database.state(), it, Clock.now()))
  name: Text = if is_left_out { "" } else { email }
  backend_password_reset.request(session, name, database, min_interval: between_links)
  database.change(rules.no_caller(), (db, tx) => {
    db.link_requests += 1  // Or a slower reply would give an invited customer away.
    member = tx.members.by_name(email) else return
    if is_left_out {
      renew(edit db, edit tx, member)
    } else if members.ResetMails {}.count_for(tx, member.id) > 0 {
      // The library's link counts too, if they're made a customer in the next ten minutes.
      _ = db.invitees.update(member.id, it => { it.last_link_at = tx.now })
    }
  })
}

fn is_invited_customer(member: Member) -> Bool {
  member.invited and not member.disabled and member.role < Role.roofer.rank()
}

// A link that a customer asked for can outlast their invitation, and they may be promoted
// meanwhile.
fn has_lapsed(db: State, member: Member, now: Moment) -> Bool {
  member.role >= Role.roofer.rank()
    and db.invitees.get(member.id) is some(it)
    and now >= it.invitation_ends_at
}

// Mails an invited customer a link that's good for another week.
fn renew(edit db: State, edit tx: Tx, member: Member) {
  if not is_invited_customer(member) { return }
  earlier = db.invitees.get(member.id)
  if earlier is some(it) and tx.now < it.last_link_at + between_links { return }

  // With no row, nothing says when they were invited, so their week is taken to be over.
  invitation_ends_at = earlier?.invitation_ends_at else tx.now
  db.invitees.put(member.id, Invitee { invitation_ends_at, last_link_at: tx.now })
  password_reset.queue_code(edit tx, member.id, database)
}

// A link works once. This signs the member out everywhere, and doesn't sign them in.
export mutation set_password(edit session: Session, code: Text, password: Password) by anyone {
  backend_password_reset.finish(session, code, password, database, (draft, member) => {
    if has_lapsed(draft.state, member, draft.tx.now) { fail error.forbidden(code: "lapsed") }
    draft.state.invitees.remove(member.id)
  }) catch error.Error(e) {
    if e.client_code() != "lapsed" { fail e }

    // As the library refuses any other link that has expired.
    fail calls.invalid("This link has been used or has expired.").with_code("bad-link")
  }
}
