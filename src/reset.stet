// Choosing a password by a mailed link, for someone who has forgotten theirs or has been invited.
// src/invitations.stet says who gets one.
import server/backend { Password, Session }
import server/backend_password_reset
import ./account_mail
import ./invitations
import ./state { database }

export mutation send_link(edit session: Session, email: Text) by anyone {
  account_mail.check_can_send()
  invitations.request_link(session, email)
}

// A link works once. This signs the member out everywhere, and doesn't sign them in.
export mutation set_password(edit session: Session, code: Text, password: Password) by anyone {
  backend_password_reset.finish(session, code, password, database, (draft, member) => {
    invitations.use_link(edit draft.state, member, draft.tx.now)
  })
}
