// What managers see: the rebates that are unpaid, how late the claims are, and the distance to each
// next tier. The reports come a page of suppliers at a time, and each page shows one moment.
import error
import format
import json { Json }
import time { Date }
import server/db { Page, Tx }
import server/http
import server/verbs { Verbs }
import ./access { Manager }
import ./ageing { Ageing }
import ./fields { Day, Paging }
import ./ledgers
import ./matching { Balance }
import ./money { Money }
import ./positions { Position, Progress }
import ./purchases
import ./suppliers { Supplier }
import ./turns

pub fn add_routes(edit router: http.Router<Text>) {
  router.read("GET /reports/unpaid", report_unpaid)
  router.read("GET /reports/ageing", report_ageing)
  router.read("GET /reports/tiers", report_tiers)
}

// Makes an item for each supplier on the page. They're all given the same day, which is the one on
// which the report's turn came.
fn by_supplier<T: Owned>(
  paging: Paging,
  item: fn(edit Tx, Supplier, Date) -> T fails error.Error,
) -> Page<T> {
  turns.read_in_turn(tx => {
    today = time.date(Clock.now())
    page = tx.page<Supplier>(access.suppliers(), "id", paging.page())
    Page { items: page.items.map(supplier => item(edit tx, supplier, today)), next: page.next }
  })
}

data Unsettled is Json { agreement_id: Int, name: Text, balance: format.Flat<Balance> }

// What's overpaid under one agreement isn't set against what's unpaid under another. `written_off`
// covers settled agreements too, though they aren't listed.
data Debts is Json {
  supplier: Supplier,
  unpaid: Money,
  overpaid: Money,
  written_off: Money,
  agreements: List<Unsettled>,
}

fn report_unpaid(_: Manager, paging: Paging) -> Page<Debts> {
  by_supplier(
    paging,
    (tx, supplier, _) => debts_of(supplier, positions.all_with(edit tx, supplier.id)),
  )
}

fn debts_of(supplier: Supplier, all: [Position]) -> Debts {
  claim result.unpaid == all.sum(one => max(one.standing.earned - cleared(one), 0))
  claim result.overpaid == all.sum(one => max(one.ledger.credited - one.standing.earned, 0))
  claim result.written_off == all.sum(one => one.balance().written_off)
  claim result.agreements.map(listed => listed.agreement_id)
    == all.filter(one => not is_settled(one)).map(one => one.standing.agreement.id)

  var debts = Debts { supplier, unpaid: 0, overpaid: 0, written_off: 0, agreements: [] }
  for position in all {
    (agreement, balance) = (position.standing.agreement, position.balance())
    debts.written_off += balance.written_off
    if balance.earned == balance.credited + balance.written_off and balance.unclaimed == 0 {
      continue
    }

    debts.unpaid += balance.unpaid
    debts.overpaid += balance.overpaid
    debts.agreements.push(Unsettled {
      agreement_id: agreement.id,
      name: agreement.terms.name,
      balance: format.Flat(balance),
    })
  }

  debts
}

spec fn cleared(position: Position) -> Money {
  position.ledger.credited + position.balance().written_off
}

spec fn is_settled(position: Position) -> Bool {
  position.standing.earned == cleared(position)
    and position.ledger.outcomes.sum(one => one.prepared.value.amount.units)
      == cleared(position).units
}

data AsOf is http.Query { on: Day? = none }
data Aged is Json { supplier: Supplier, ageing: format.Flat<Ageing> }

fn report_ageing(_: Manager, as_of: AsOf, paging: Paging) -> Page<Aged> {
  by_supplier(paging, (tx, supplier, today) => {
    on: Date = as_of.on else today
    Aged { supplier, ageing: format.Flat(ageing.age(ledgers.outcomes(edit tx, supplier.id), on)) }
  })
}

data Target is Json {
  agreement_id: Int,
  name: Text,
  ends_on: Date,
  progress: format.Flat<Progress>,
}

data Targets is Json { supplier: Supplier, agreements: List<Target> }

fn report_tiers(_: Manager, paging: Paging) -> Page<Targets> { by_supplier(paging, targets_with) }

// Once an agreement has ended, buying more can't bring its next tier closer.
fn targets_with(edit tx: Tx, supplier: Supplier, today: Date) -> Targets {
  agreements = purchases.standings_yielding(edit tx, supplier.id)
    .filter(standing => today <= standing.agreement.terms.ends_on)
    .map(standing => Target {
      agreement_id: standing.agreement.id,
      name: standing.agreement.terms.name,
      ends_on: standing.agreement.terms.ends_on,
      progress: format.Flat(positions.progress(standing)),
    })

  Targets { supplier, agreements }
}
