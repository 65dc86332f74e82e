// One proposal, as the roofers see it.
import widgets/tabs
import ../../../share/money { Usd }
import ../../../src/drafting { Worksheet }
import ../../../src/office { Summary }
import ../../../src/proposals { Shown }
import ../formats { StatusBadge, dotted, margin, usd }
import ../layout { Shell }
import ../proposal/chooser { Chooser }
import ../proposal/revision { Reviser }
import ../proposal/screen { ProposalBody }
import ./decisions { Decisions }
import ./payment_dialogs { OfficePayments }
import ./progress { Progress }
import ./worksheet { Editor }

type Tab = issued | draft | preview

view OfficeScreen(id: Text, edit tab: Tab? = none) at "/office/{id}" in Shell {
  live summary = await Server.office.summary(id)
  live sheet = await Server.drafting.worksheet(id)
  live offered = Tab.all.filter(it => it != :issued or @summary.issued is not none)
  live selected = @offered.first_where(it => it == @tab) else @offered[0]
  live title: Text = if @selected is :issued { @summary.title } else { @sheet.offer.title }
  live address: Text = if @selected is :issued { @summary.address } else { @sheet.offer.address }

  <title>{@title}</title>
  <main class="flow">
    <header>
      <hgroup>
        <h1>{@title}</h1>
        <p class="row">
          <span>{dotted([copy @summary.customer, copy @address])}</span>
          <StatusBadge status={@summary.status}/>
        </p>
      </hgroup>
      <Decisions
        summary={@summary}
        sheet={@sheet}
        on.reset_draft={@tab = :draft}
        on.issue={@tab = none}
      />
    </header>
    <tabs.Tabs
      id="office"
      class="screen-only"
      aria-label="Views"
      items={@offered}
      selected={@selected}
      on.select={@tab = value}
    >
      view label(item) {
        match item {
          :issued => "With the customer"
          :draft => if @summary.has_changes and @summary.issued is not none {
            "Draft (changed)"
          } else {
            "Draft"
          }
          :preview => "Preview"
        }
      }
    </tabs.Tabs>
    <tabs.Panel id="office" class="stack roomy">
      match @selected {
        :issued => if @summary.issued is some(shown) { <Issued summary={@summary} shown={shown}/> }
        :draft => <Editor id={id} sheet={@sheet}/>
        :preview => <Preview summary={@summary} sheet={@sheet}/>
      }
    </tabs.Panel>
  </main>
}

view Issued(summary: Summary, shown: Shown) {
  if shown.agreements.last() is some(agreement) and summary.accepted_cost is some(cost) {
    <Profit subject="The accepted version {agreement.version}" price={agreement.total} cost={cost}/>
    <div class="beside screen-only">
      if shown.dues is some(dues) { <OfficePayments shown={shown} dues={dues}/> }
      <Progress shown={shown} agreement={agreement}/>
    </div>
  }
  <ProposalBody shown={shown}/>
}

// The draft as its customer would see it, with the profit on whatever is ticked.
view Preview(summary: Summary, sheet: Worksheet) {
  if summary.issued is some(shown) and shown.agreements.last() is some(agreement) {
    <Reviser key={agreement.version} shown={shown} agreement={agreement} offer={sheet.offer}>
      view footer(chosen) { <DraftProfit sheet={sheet} chosen={chosen}/> }
    </Reviser>
  } else {
    <Chooser offer={sheet.offer}>
      view footer(chosen) { <DraftProfit sheet={sheet} chosen={chosen}/> }
    </Chooser>
  }
}

view DraftProfit(sheet: Worksheet, chosen: List<Int>) {
  live needed = sheet.offer.lines(chosen).map(line => line.id)
  live cost = sheet.work.filter(row => @needed.has(row.id)).sum(row => row.cost)

  <Profit subject="This draft as it's checked" price={sheet.offer.total(chosen)} cost={@cost}/>
}

// Another price is often on the same screen, so this says which one it's for.
view Profit(subject: Str, price: Usd, cost: Usd) {
  <dl class="profit screen-only">
    <div><dt>"Our cost"</dt><dd>{usd(cost)}</dd></div>
    <div><dt>"Profit"</dt><dd class.danger={price < cost}>{usd(price - cost)}</dd></div>
    <div><dt>"Margin"</dt><dd>{margin(price - cost, price)}</dd></div>
    <div><dt>"For"</dt><dd>"{subject}, at {usd(price)}"</dd></div>
    <div class="private"><dt class="sr-only">"Seen by"</dt><dd>"Only roofers see this"</dd></div>
  </dl>
}
