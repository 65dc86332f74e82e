// The lines that a choice of options is charged for.
import ../../../share/deposit { Deposit }
import ../../../share/money { Usd }
import ../../../share/offer { Offer }
import ../formats { particulars, usd }

pub view Bill(offer: Offer, chosen: List<Int>) {
  <ul class="bill">
    for line in offer.lines(chosen) {
      sharers = offer.sharers(line.id, chosen)
      <li>
        <div class="titled">
          <span>{line.name}</span>
          for i, note in particulars(line) key i { <small>{note}</small> }
          if sharers > 1 {
            <small class="sharing">"Shared by {sharers} options, charged once"</small>
          }
        </div>
        <span class="number">{usd(line.amount())}</span>
      </li>
    }
  </ul>
}

pub view Total(label: Str, amount: Usd) {
  <p class="total">
    <span>{label}</span> <output class="number" aria-label={label}>{usd(amount)}</output>
  </p>
}

// What accepting a revision would leave to pay.
pub view NewBalance(price: Usd, paid: Usd) {
  <p class="new-balance">
    if price < paid {
      "With {usd(paid)} paid, accepting would leave a credit of "
      <strong>{usd(paid - price)}</strong> "."
    } else {
      "With {usd(paid)} paid, accepting would leave a balance of "
      <strong>{usd(price - paid)}</strong> "."
    }
  </p>
}

// A version from before there were deposits has none, but its terms may ask for one.
pub view DepositTerms(deposit: Deposit, price: Usd) {
  if deposit is not :nothing {
    <p class="deposit">
      <strong>"Deposit: {usd(deposit.on(price))}."</strong>
      " {deposit.label} is due when work starts, and the rest when it's finished."
    </p>
  }
}

pub view Terms(offer: Offer) {
  if not offer.terms.is_blank() {
    <div class="terms"><h3>"Terms"</h3><p class="typed muted">{offer.terms}</p></div>
  }
}
