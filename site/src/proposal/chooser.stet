// Choosing options from an offer, and seeing what they come to.
import ../../../share/offer { Offer }
import ../formats { usd }
import ./bill { Bill, DepositTerms, Terms, Total }
import ./options { OptionCards }

// `children` goes above the options, and `footer` under the total, where it's given the choice.
pub view Chooser(offer: Offer, is_locked: Bool = false, children: view(), footer: view(List<Int>)) {
  var wanted = List<Int>()
  live chosen = offer.settle(@wanted)
  live saving = offer.saving(@chosen)

  <div class="beside">
    <div class="stack roomy">
      children()
      <OptionCards
        offer={offer}
        chosen={@chosen}
        is_locked={is_locked}
        on.change={@wanted = value}
      />
      <p class="running-total">
        "Total so far" <strong class="number">{usd(offer.total(@chosen))}</strong>
      </p>
      <Terms offer={offer}/>
    </div>
    <aside class="card stack summary">
      <h2>"Your price"</h2>
      <Bill offer={offer} chosen={@chosen}/>
      <Total label="Total" amount={offer.total(@chosen)}/>
      if @saving > 0 {
        <p class="sharing">"Doing these together saves you {usd(@saving)}."</p>
      }
      <DepositTerms deposit={offer.deposit} price={offer.total(@chosen)}/>
      footer(@chosen)
    </aside>
  </div>
}
