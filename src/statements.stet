// Shows where one agreement stands, and what became of each line under it.
import error
import format
import json { Json }
import server/db { Page, Tx }
import server/http { SignedIn }
import server/owned
import server/verbs { Verbs }
import ./earnings { Standing, Verdict }
import ./fields { Day }
import ./money { Money }
import ./purchases
import ./terms { Purchase }
import ./tiers { NextTier, Tier }

pub fn add_routes(edit router: http.Router<Text>) {
  router.query("GET /suppliers/:supplier/agreements/:id/statement", show_statement)
  router.query("GET /suppliers/:supplier/agreements/:id/lines", list_lines)
}

pub data Progress { counted: Money, tier: Tier?, next_tier: NextTier? }
pub Progress is Json { writes_null = true }

pub fn progress(standing: Standing) -> Progress {
  Progress {
    counted: standing.counted,
    tier: tiers.reached(standing.agreement.terms.tiers, standing.counted),
    next_tier: tiers.next(standing.agreement.terms.tiers, standing.counted),
  }
}

data Statement is Json { progress: format.Flat<Progress>, earning: Money, earned: Money }

fn show_statement(_: SignedIn<Text>, edit tx: Tx, supplier: Int, id: Int) -> Statement {
  standings = purchases.standings(edit tx, supplier, none)
  standing = error.found(standings.first_where(standing => standing.agreement.id == id))
  Statement {
    progress: format.Flat(progress(standing)),
    earning: standing.earning,
    earned: standing.earned,
  }
}

data DecidedLine is Json {
  invoice_id: Int,
  line: Int,
  purchase: format.Flat<Purchase>,
  counts: Bool,
  verdict: Verdict,
}

// With a quarter's last day, the lines are judged as a claim for that quarter would judge them.
data Cutoff is http.Query { through: Day? = none }

// Lists the lines that were bought in the agreement's period.
fn list_lines(
  _: SignedIn<Text>,
  edit tx: Tx,
  supplier: Int,
  id: Int,
  cutoff: Cutoff,
  paging: owned.Wanted<5000>,
) -> Page<DecidedLine> {
  ranked = purchases.contenders(edit tx, supplier, cutoff.through)
  at = error.found(ranked.find_where(contender => contender.agreement.id == id))
  agreed = ranked[at].agreement.terms
  rows = purchases.lines(supplier, cutoff.through)
    .where("date between {agreed.starts_on} and {agreed.ends_on}")

  page = tx.page<purchases.Line>(rows, "invoice_id, line", paging.page())
  items = page.items.map(line => DecidedLine {
    invoice_id: line.invoice_id,
    line: line.line,
    purchase: format.Flat(line.purchase),
    counts: agreed.is_counted(line.purchase),
    verdict: earnings.verdicts(ranked, line.purchase)[at],
  })

  Page { items, next: page.next }
}
