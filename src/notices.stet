// The mail that tells the other side when something has happened to a proposal.
import error
import json { Json }
import smtp
import server/backend { Tx }
import server/jobs
import server/mail
import ../share/words { isolated }
import ./access { Folder }
import ./mail_settings
import ./state { database }

// Who is told goes by what happened and not by who did it, since a roofer may be a customer too.
pub table News   | is_for_office: Bool | subject: Str {
  issued         | false               | "Your roofing proposal is ready"
  revised        | false               | "There's a new version of your proposal to look at"
  extended       | false               | "You have more time to answer your proposal"
  withdrawn      | false               | "A version of your proposal has been withdrawn"
  accepted       | true                | "A customer has accepted a proposal"
  declined       | true                | "A customer has declined a proposal"
  customer_wrote | true                | "There's a new message about a proposal"
  roofer_wrote   | false               | "There's a new message about a proposal"
  finished       | false               | "Your job is finished"
  paid           | false               | "A payment has been recorded on your job"
  refunded       | false               | "A refund has been recorded on your job"
  voided         | false               | "A payment or a refund on your job has been voided"
}

// A mail has no prices or messages in it, so those are only ever read by someone who is signed in.
data Notice { to: Text, subject: Text, title: Text, proposal_id: Text, is_for_office: Bool }
Notice is Json { is_saved = true }

data Notices {}

Notices is jobs.Queue {
  name = "notices"
  Value = Notice
}

// Mails the news to every roofer, or else to the customer.
pub fn tell(edit tx: Tx, folder: Folder, news: News) {
  is_for_office = news.is_for_office
  readers: List<Text> = if is_for_office {
    tx.members.list().items.filter(it => access.is_roofer(it.role)).map(it => copy it.id)
  } else {
    [copy folder.customer_id]
  }

  title = folder.proposal.offer_in_force().title
  for to in readers {
    notice = Notice { to, subject: news.subject, title, proposal_id: folder.id, is_for_office }
    Notices {}.add(edit tx, to, notice)
  }
}

// Sends the notices until the server stops. account_mail logs what's wrong with the settings.
pub fn send_all() {
  (mailer, site_url) = (mail_settings.mailer(), mail_settings.site_url()) catch _ { return }
  Notices {}.run_calls(database, :one_peer, job => send(mailer, site_url, job))
}

fn send(mailer: mail_settings.Mailer, site_url: Href, job: jobs.Job<Notice>) {
  notice = job.value
  reader = database.members().get(notice.to) else return
  if reader.disabled or (notice.is_for_office and not access.is_roofer(reader.role)) { return }

  // A notice can wait for hours if the relay is down, and it has the job's title.
  if not notice.is_for_office and access.is_taken_back(database.state(), notice.proposal_id) {
    return
  }

  address =
    smtp.Address.parse_international(reader.name) else fail jobs.give_up(error.other("bad address"))
  screen: Text = if notice.is_for_office { "office" } else { "proposals" }
  link: Href = "{site_url}/{screen}/{notice.proposal_id}"
  message = smtp.Mail {
    sender: smtp.Mailbox { name: "", address: mailer.sender },
    to: [smtp.Mailbox { name: "", address }],
    subject: notice.subject,
    text: "{notice.subject}: {isolated(notice.title)}\n\n{link}\n",
  }

  jobs.require_sent(mail.try_send_smtp(mailer.relay, job.idempotency_key, message))
}
