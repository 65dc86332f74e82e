// What a revision would do to the accepted choice. The customer may also choose afresh, and what
// that changes is shown apart from what the roofer has changed.
import locale
import extra/diff_view
import extra/prose_diff
import ../../../share/comparison { Revision }
import ../../../share/deposit { Deposit }
import ../../../share/offer { Offer }
import ../../../share/words { isolated }
import ../../../src/proposals { Agreement, Shown }
import ../formats { signed, usd }
import ./bill { Bill, DepositTerms, NewBalance, Terms, Total }
import ./changes { ChangeTable, net }
import ./options { OptionCards }

// `children` and `footer` are as for Chooser.
pub view Reviser(
  shown: Shown,
  agreement: Agreement,
  offer: Offer,
  children: view(),
  footer: view(List<Int>),
) {
  var wanted = copy agreement.chosen
  live chosen = offer.settle(@wanted + shown.started, started: shown.started)
  live revision =
    comparison.revise(agreement.offer, agreement.chosen, offer, started: shown.started)
  live own_changes = comparison.compare(offer.lines(@revision.chosen), offer.lines(@chosen))
  live has_own_changes = @chosen != @revision.chosen

  <div class="beside">
    <div class="stack roomy">
      children()
      <RevisionDetails label="What the revision changes" revision={@revision}/>
      <p class="muted">
        if @chosen.is_empty() or @revision.chosen.is_empty() {
          "Choose the options that you want below."
        } else {
          "Your accepted options are checked below. You can change them along with this revision."
        }
      </p>
      <OptionCards
        offer={offer}
        chosen={@chosen}
        started={shown.started}
        is_locked={false}
        on.change={@wanted = value}
      />
      if @has_own_changes {
        <ChangeTable label="What your new choices change" changes={@own_changes}/>
      }
      <Terms offer={offer}/>
    </div>
    <aside class="card stack summary">
      <h2>"If you accept"</h2>
      <dl class="ledger">
        <div><dt>"Accepted price"</dt><dd class="number">{usd(agreement.total)}</dd></div>
        <div><dt>"The revision"</dt><dd class="number">{signed(net(@revision.changes))}</dd></div>
        if @has_own_changes {
          <div><dt>"Your new choices"</dt><dd class="number">{signed(net(@own_changes))}</dd></div>
        }
      </dl>
      if not @chosen.is_empty() {
        price = offer.total(@chosen)
        <Total label="New price" amount={price}/>
        if shown.dues is some(dues) { <NewBalance price={price} paid={dues.paid}/> }
        <DepositTerms deposit={offer.deposit} price={price}/>
        <details>
          <summary>"Every line of the new price"</summary><Bill offer={offer} chosen={@chosen}/>
        </details>
      }
      <p class="alert">"Your price stays {usd(agreement.total)} unless you accept this."</p>
      footer(@chosen)
    </aside>
  </div>
}

pub view RevisionDetails(label: Str, revision: Revision) {
  <ChangeTable label={label} changes={revision.changes}/>
  if not revision.options_dropped.is_empty() {
    <p class="alert warning">"No longer in your choice: {listed(revision.options_dropped)}."</p>
  }
  if not revision.options_added.is_empty() {
    <p class="alert warning">"Now in your choice: {listed(revision.options_added)}."</p>
  }
  <DepositChange before={revision.deposit_before} after={revision.deposit_after}/>
  for i, rewording in revision.rewordings key i {
    <div class="card rewording">
      <h3>{rewording.label} " " <span class="badge hue-1">"Reworded"</span></h3>
      <diff_view.Prose
        before={prose_diff.from_text(rewording.before)}
        after={prose_diff.from_text(rewording.after)}
        whole_text
      />
    </div>
  }
}

fn listed(names: [Text]) -> Text { locale.list(names.map(it => isolated(it))) }

view DepositChange(before: Deposit, after: Deposit) {
  if before != after {
    <div class="card rewording deposit-change">
      <h3>"Deposit " <span class="badge hue-1">"Changed"</span></h3>
      <p>"{before.label} → {after.label}"</p>
    </div>
  }
}

// Each accepted revision, with the newest first.
pub view PriceHistory(agreements: List<Agreement>) {
  for i in reverse 1..agreements.size key i {
    (was, now) = (agreements[i - 1], agreements[i])
    <details class="history">
      <summary>
        "Version {now.version} took the price from {usd(was.total)} to {usd(now.total)} on {locale.moment_date(now.at)}"
      </summary>
      <ChangeTable
        label="What version {now.version} changed"
        changes={comparison.compare(was.offer.lines(was.chosen), now.offer.lines(now.chosen))}
      />
      <DepositChange before={was.offer.deposit} after={now.offer.deposit}/>
    </details>
  }
}
