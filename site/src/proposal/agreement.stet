// The price that stands, laid out to be kept or printed.
import icons { Icon }
import locale
import ../../../share/words { isolated }
import ../../../src/proposals { Agreement }
import ../formats { StartedBadge }
import ./bill { Bill, DepositTerms, Terms, Total }

pub view AgreementSheet(agreement: Agreement, started: List<Int>) {
  <div class="beside">
    <article class="card stack">
      <h2>"The work that's agreed"</h2>
      <Bill offer={agreement.offer} chosen={agreement.chosen}/>
      <Total label="Accepted price" amount={agreement.total}/>
      <DepositTerms deposit={agreement.offer.deposit} price={agreement.total}/>
      <Terms offer={agreement.offer}/>
    </article>
    <aside class="card stack">
      <h2>"Chosen options"</h2>
      <ul class="chosen-options">
        for option in agreement.offer.chosen_options(agreement.chosen) {
          <li>
            <div class="titled">
              <span>
                {isolated(option.name)} if started.has(option.id) { <StartedBadge/> }
              </span>
              <small class="typed">{option.description}</small>
            </div>
          </li>
        }
      </ul>
      <p class="signature">{agreement.signature}</p>
      <small class="muted">
        "Version {agreement.version}, signed {locale.date_time(agreement.at)}"
      </small>
      <button class="screen-only" on.click={Window.print()}>
        <Icon name={icons.printer}/>"Print"
      </button>
    </aside>
  </div>
}
