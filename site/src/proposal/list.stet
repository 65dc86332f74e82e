// A customer's first screen.
import icons { Icon }
import ../../../src/proposals { Listed }
import ../formats { StatusBadge, owed, usd }

pub view MyProposals() {
  live mine = Server.proposals.mine()

  <h1>"Your proposals"</h1>
  if @mine is some(listed) {
    if listed.is_empty() {
      <p class="empty">"There's nothing here yet. We'll email you when your proposal is ready."</p>
    }
    <ul class="proposal-cards">
      for proposal in listed { <li><ProposalCard proposal={proposal}/></li> }
    </ul>
  }
}

view ProposalCard(proposal: Listed) {
  <a class="card stack" href="/proposals/{proposal.id}" aria-label={proposal.title}>
    <div class="row"><StatusBadge status={proposal.status}/></div>
    <div class="titled"><h2>{proposal.title}</h2><small>{proposal.address}</small></div>
    if proposal.price is some(price) {
      <p class="total"><span>"Accepted price"</span> <span class="number">{usd(price)}</span></p>
    }
    if proposal.dues is some(dues) {
      <dl class="ledger">
        <div><dt>"Balance"</dt><dd class="number">{owed(dues.balance)}</dd></div>
        <div><dt>"Due now"</dt><dd class="number">{usd(dues.due_now)}</dd></div>
      </dl>
    }
    <span class="next">
      match proposal.status {
        :waiting => "Choose your options"
        :revised => "See what would change"
        else => "Open"
      }
      <Icon name={icons.arrow_right}/>
    </span>
  </a>
}
