// Shows where one agreement stands, and what became of each line under it.
import error
import format
import json { Json }
import time { Date }
import server/db { Page, Tx }
import server/http { SignedIn }
import server/owned
import server/verbs { Verbs }
import ./claims { Claim }
import ./earnings { Standing, Verdict }
import ./fields { Code, Day }
import ./ledgers { Ledger }
import ./matching { Balance, Settlement }
import ./money { Money }
import ./purchases
import ./tiers { NextTier, Tier }
import ./turns

pub fn add_routes(edit router: http.Router<Text>) {
  router.read("GET /suppliers/:supplier/agreements/:id/statement", show_statement)
  router.read("GET /suppliers/:supplier/agreements/:id/lines", list_lines)
}

pub data Progress { counted: Money, tier: Tier?, next_tier: NextTier? }
pub Progress is Json { writes_null = true }

pub fn progress(standing: Standing) -> Progress {
  Progress {
    counted: standing.counted,
    tier: tiers.reached(standing.agreement.terms.tiers, standing.counted),
    next_tier: tiers.next(standing.agreement.terms.tiers, standing.counted),
  }
}

// An agreement's purchases, claims, credits and write-offs, as they are now.
pub data Position { standing: Standing, ledger: Ledger }

pub fn positions(edit tx: Tx, supplier: Int) -> List<Position> {
  by_agreement = ledgers.all_with(edit tx, supplier)
  purchases.standings_yielding(edit tx, supplier).map(standing => Position {
    ledger: by_agreement.get(standing.agreement.id) else Ledger {},
    standing,
  })
}

pub fn Position.balance(self) -> Balance {
  claim result.earned == @standing.earned and result.credited == @ledger.credited
  claim result.claimed == @ledger.entries.sum(entry => entry.prepared.amount)
  claim result.written_off == @ledger.matched().settlements.sum(settled => settled.written_off)

  claimed = @ledger.entries.sum(entry => entry.prepared.amount)
  written_off = @ledger.matched().settlements.sum(settled => settled.written_off)
  matching.balance(@standing.earned, claimed, @ledger.credited, written_off)
}

data SettledClaim is Json { prepared: format.Flat<Claim>, settlement: format.Flat<Settlement> }

data Statement is Json {
  progress: format.Flat<Progress>,
  earning: Money,
  balance: format.Flat<Balance>,
  claims: List<SettledClaim>,
  unmatched_credit: Money,
}

fn show_statement(_: SignedIn<Text>, supplier: Int, id: Int) -> Statement {
  all = turns.read_in_turn(tx => positions(edit tx, supplier))
  position = error.found(all.first_where(one => one.standing.agreement.id == id))
  matched = position.ledger.matched()
  Statement {
    progress: format.Flat(progress(position.standing)),
    earning: position.standing.earning,
    balance: format.Flat(position.balance()),
    claims: List.filled_by(position.ledger.entries.size, at => SettledClaim {
      prepared: format.Flat(position.ledger.entries[at].prepared),
      settlement: format.Flat(matched.settlements[at]),
    }),
    unmatched_credit: matched.unmatched,
  }
}

data DecidedLine is Json {
  invoice_id: Int,
  line: Int,
  date: Date,
  sku: Code,
  category: Code,
  net: Money,
  counts: Bool,
  verdict: Verdict,
}

// With a quarter's last day, the lines are judged as a claim for that quarter would judge them.
data Cutoff is http.Query { through: Day? = none }

// Lists the lines that were bought in the agreement's period.
fn list_lines(
  _: SignedIn<Text>,
  supplier: Int,
  id: Int,
  cutoff: Cutoff,
  paging: owned.Wanted<5000>,
) -> Page<DecidedLine> {
  turns.read_in_turn(tx => decide_lines(edit tx, supplier, id, cutoff.through, paging.page()))
}

fn decide_lines(
  edit tx: Tx,
  supplier: Int,
  id: Int,
  through: Date?,
  wanted: db.PageRequest,
) -> Page<DecidedLine> {
  ranking = purchases.ranking_yielding(edit tx, supplier, through)
  at = error.found(ranking.contenders.find_where(contender => contender.agreement.id == id))
  agreed = ranking.contenders[at].agreement.terms
  last = min(agreed.ends_on, through else agreed.ends_on)
  page = purchases.with_lines(edit tx, supplier, (same, lines) => {
    in_period = lines.where("date between {agreed.starts_on} and {last}")
    same.page<purchases.Line>(in_period, "invoice_id, line", wanted)
  })

  items = page.items.map(line => DecidedLine {
    invoice_id: line.invoice_id,
    line: line.line,
    date: line.purchase.date,
    sku: line.purchase.sku,
    category: line.purchase.category,
    net: line.purchase.net(),
    counts: agreed.is_counted(line.purchase),
    verdict: ranking.verdicts(line.purchase)[at],
  })

  Page { items, next: page.next }
}
