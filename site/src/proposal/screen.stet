// An issued proposal, as its customer sees it.
import avatar { Avatar }
import locale
import ../../../share/words { isolated }
import ../../../src/company
import ../../../src/proposals { Agreement, Issue, Shown }
import ../formats { StatusBadge, dotted }
import ../layout { Shell }
import ./agreement { AgreementSheet }
import ./answer { Answer }
import ./chooser { Chooser }
import ./conversation { Conversation, RecentPhotos }
import ./payments { Payments }
import ./revision { PriceHistory, Reviser }

view ProposalScreen(id: Text) at "/proposals/{id}" in Shell {
  live shown = await Server.proposals.one(id)
  live firm = await Server.company.details()
  live license: Text = if @firm.license.is_blank() {
    ""
  } else {
    "License {isolated(@firm.license)}"
  }

  <title>{@shown.title}</title>
  <main class="flow">
    <header>
      <hgroup>
        <h1>{@shown.title}</h1>
        <p class="row">
          <span>{dotted([copy @shown.customer, copy @shown.address])}</span>
          <StatusBadge status={@shown.status}/>
        </p>
      </hgroup>
      <div class="titled letterhead">
        <span>{@firm.name}</span>
        <small>{dotted([Text(@firm.phone), copy @license])}</small>
      </div>
    </header>
    <ProposalBody shown={@shown}>
      if @shown.dues is some(dues) { <Payments dues={dues} payments={@shown.payments}/> }
    </ProposalBody>
  </main>
}

// `children` goes above an agreement, but below a revision that's waiting for an answer.
pub view ProposalBody(shown: Shown, children: view() = view() {}) {
  live latest = shown.latest
  live is_open = @latest.standing is :open | :declined

  if notice_for(shown) is some(notice) {
    <p class="alert warning screen-only" role="status">{notice}</p>
  }
  if shown.agreements.last() is some(agreement) {
    if @latest.standing is :open {
      <OpenRevision key={@latest.number} shown={shown} agreement={agreement}/>
      children()
      <details>
        <summary>"What you've already accepted"</summary>
        <AgreementSheet agreement={agreement} started={shown.started}/>
      </details>
    } else {
      children()
      <AgreementSheet agreement={agreement} started={shown.started}/>
      if @is_open {
        <details class="screen-only">
          <summary>"Look at the declined revision again"</summary>
          <OpenRevision key={@latest.number} shown={shown} agreement={agreement}/>
        </details>
      }
    }
    <PriceHistory agreements={shown.agreements}/>
  } else {
    <Chooser key={@latest.number} offer={@latest.offer} is_locked={not @is_open}>
      <Note issue={@latest}/>
      view footer(chosen) {
        if @is_open { <Answer shown={shown} chosen={chosen}/> }
      }
    </Chooser>
  }
  <Conversation id={shown.id} may_write={shown.status is not :taken_back}/>
}

view OpenRevision(shown: Shown, agreement: Agreement) {
  <Reviser shown={shown} agreement={agreement} offer={shown.latest.offer}>
    <Note issue={shown.latest}/>
    <RecentPhotos id={shown.id} since={agreement.at}/>
    view footer(chosen) { <Answer shown={shown} chosen={chosen}/> }
  </Reviser>
}

fn notice_for(shown: Shown) -> Text? {
  (number, until) = (shown.latest.number, locale.date_time(shown.latest.expires_at))
  match shown.latest.standing {
    :declined => "Version {number} was declined. It can still be accepted until {until}."
    :expired => "Version {number} expired on {until}, and can't be accepted now."
    :withdrawn => "Version {number} was withdrawn, and can't be accepted now."
    :taken_back =>
      "This proposal was taken back, so its customer can't see it. It's kept as a record."
    :open if number > 1 and shown.agreements.is_empty() =>
      "Version {number} replaces the earlier one. Please look it over afresh."
    else => none
  }
}

// Who issued a version, and what they said about it.
pub view Note(issue: Issue) {
  <div class="note">
    <Avatar name={issue.issued_by}/>
    <div>
      <small class="muted">
        "Version {issue.number}, from {isolated(issue.issued_by)} on {locale.moment_date(issue.issued_at)}"
      </small>
      if not issue.note.is_blank() { <p class="typed">{issue.note}</p> }
    </div>
  </div>
}
