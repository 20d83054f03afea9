// Lists the lines that were bought in an agreement's period, and what became of each under it.
import error
import json { Json }
import time { Date }
import server/db { Page, Tx }
import server/http { SignedIn }
import server/owned
import server/verbs { Verbs }
import ./earnings { Verdict }
import ./fields { Code, Day }
import ./money { Money }
import ./purchases
import ./turns

pub fn add_routes(edit router: http.Router<Text>) {
  router.read("GET /suppliers/:supplier/agreements/:id/lines", list_lines)
}

data DecidedLine is Json {
  invoice_id: Int,
  line: Int,
  date: Date,
  sku: Code,
  category: Code,
  net: Money,
  counts: Bool,
  verdict: Verdict,
}

// With a quarter's last day, the lines are judged as a claim for that quarter would judge them.
data Cutoff is http.Query { through: Day? = none }

fn list_lines(
  _: SignedIn<Text>,
  supplier: Int,
  id: Int,
  cutoff: Cutoff,
  paging: owned.Wanted<5000>,
) -> Page<DecidedLine> {
  turns.read_in_turn(tx => decide_lines(edit tx, supplier, id, cutoff.through, paging.page()))
}

fn decide_lines(
  edit tx: Tx,
  supplier: Int,
  id: Int,
  through: Date?,
  wanted: db.PageRequest,
) -> Page<DecidedLine> {
  ranking = purchases.ranking_yielding(edit tx, supplier, through)
  at = error.found(ranking.contenders.find_where(contender => contender.agreement.id == id))
  agreed = ranking.contenders[at].agreement.terms
  last = min(agreed.ends_on, through else agreed.ends_on)
  page = purchases.with_lines(edit tx, supplier, (same, lines) => {
    in_period = lines.where("date between {agreed.starts_on} and {last}")
    same.page<purchases.Line>(in_period, "invoice_id, line", wanted)
  })

  items = page.items.map(line => DecidedLine {
    invoice_id: line.invoice_id,
    line: line.line,
    date: line.purchase.date,
    sku: line.purchase.sku,
    category: line.purchase.category,
    net: line.purchase.net(),
    counts: agreed.is_counted(line.purchase),
    verdict: ranking.verdicts(line.purchase)[at],
  })

  Page { items, next: page.next }
}
