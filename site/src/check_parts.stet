// What the sales say about a claim, which only staff are sent.
import ../../share/wording
import ../../src/checks { Check, Difference }
import ../../src/details { SaleCheck }
import ../../src/sales { ShownSale }

table label_of(check: Check) -> Str {
  :contradicted => "Contradicted"
  :unchecked    => "Unchecked"
  :matches      => "Matches"
  :by_hand      => "Check by hand"
}

table tone_of(check: Check) -> Literal {
  :contradicted => "danger"
  :unchecked    => "muted"
  :matches      => "success"
  :by_hand      => "warning"
}

pub table describe(difference: Difference) -> Str {
  :unsold      => "The ticket has no sale, though this train has sales for that day."
  :other_train => "The ticket was sold for another train."
  :other_day   => "The ticket was sold for another day."
  :lower_fare  => "The ticket was sold for less than the claimed fare."
  :higher_fare => "The ticket was sold for more than the claimed fare."
  :later_stop  => "The ticket was sold to a later stop."
  :other_stop  => "The ticket was sold to another stop."
  :other_name  => "The claimant's name isn't two or more words of the sale's."
}

pub view CheckBadge(check: Check) {
  <span class="badge {tone_of(check)}">{label_of(check)}</span>
}

pub view SaleCard(shown: SaleCheck, ticket: Str) {
  finding = shown.finding

  <div class="card stack sale-check">
    <div class="row">
      <h2>"Ticket sale"</h2>
      <CheckBadge check={finding.checked.check}/>
      if finding.checked.sale_version > 1 {
        <a class="end" href="/sales/{ticket}">"Earlier sales"</a>
      }
    </div>
    if shown.sale is some(sale) { <SaleLines sale={sale}/> }
    if finding.checked.check is :unchecked {
      <p>"No sales have been loaded for this ticket, or for this train on that day."</p>
    }
    if not (finding.contradictions + finding.others).is_empty() {
      <ul>
        for it in finding.contradictions key it.name { <li class="danger">{describe(it)}</li> }
        for it in finding.others key it.name { <li>{describe(it)}</li> }
      </ul>
    }
  </div>
}

pub view SaleLines(sale: ShownSale) {
  <div class="sale">
    <p>
      <b>
        {if sale.name == "" { "No name" } else { sale.name }}
      </b>
      " · {wording.shillings(sale.fare)}"
    </p>
    <p>"{sale.train} · {wording.full_day(sale.stop.day)} · to {sale.stop.station}"</p>
    <small class="muted">"Loaded by {sale.by} · {wording.moment(sale.at)}"</small>
  </div>
}
