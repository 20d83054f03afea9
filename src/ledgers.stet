// Gathers what has been claimed and credited under each agreement, in the form that matching.stet
// works on. This reads no purchases, so it's quick even for a large supplier.
import server/db { Tx }
import ./claims { Claim }
import ./credits
import ./matching { Demand, Matched }
import ./money { Total }

pub data Entry { prepared: Claim, named: Total }

// One agreement's claims, oldest first, and the sum of all its credits.
pub data Ledger { entries: List<Entry> = [], credited: Total = 0 }

// By agreement. One with no claims or credits is left out.
pub fn all_with(edit tx: Tx, supplier: Int) -> Map<Int, Ledger> {
  var ledgers = Map<Int, Ledger>()
  for agreement, credited in credits.totals(edit tx, supplier) {
    ledgers[agreement] = Ledger { credited }
  }

  named = credits.named_totals(edit tx, supplier)
  for prepared in claims.all_on(edit tx, supplier) {
    entry = Entry { prepared, named: named.get(prepared.id) else 0 }
    ledgers.get_or_insert(prepared.agreement_id, Ledger {}).entries.push(entry)
  }

  ledgers
}

pub fn Ledger.matched(self) -> Matched {
  demands = @entries.map(entry => Demand { amount: entry.prepared.amount, named: entry.named })
  matching.match_credits(demands, @credited)
}
