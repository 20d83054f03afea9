// Gathers what has been claimed, credited and written off under each agreement, in the form that
// matching.stet works on. This reads no purchases, so it's quick even for a large supplier.
import sql { Row }
import server/db { Tx }
import ./access
import ./claims { Claim }
import ./credits
import ./matching { Demand, Matched, Settlement }
import ./money { Total }

pub data Entry { prepared: Claim, named: Total, write_offs: Total }

// One agreement's claims, oldest first, and the sum of all its credits.
pub data Ledger { entries: List<Entry> = [], credited: Total = 0 }

// By agreement. One with no claims or credits is left out.
pub fn all_with(edit tx: Tx, supplier: Int) -> Map<Int, Ledger> {
  var ledgers = Map<Int, Ledger>()
  for agreement, credited in credits.totals(edit tx, supplier) {
    ledgers[agreement] = Ledger { credited }
  }

  named = credits.named_totals(edit tx, supplier)
  write_offs = write_off_totals(edit tx, supplier)
  for prepared in claims.all_on(edit tx, supplier) {
    entry = Entry {
      prepared,
      named: named.get(prepared.id) else 0,
      write_offs: write_offs.get(prepared.id) else 0,
    }

    ledgers.get_or_insert(prepared.agreement_id, Ledger {}).entries.push(entry)
  }

  ledgers
}

data Sum is Row { claim_id: Int, amount: Total }

// By claim. The database's rule `write_offs_in_range` is why each sum fits in a Total.
fn write_off_totals(edit tx: Tx, supplier: Int) -> Map<Int, Total> {
  sums = tx.all<Sum>(
    "select claim_id, sum(amount) as amount from {access.write_offs(supplier)} group by claim_id"
  )

  Map.of(sums, sum => (sum.claim_id, sum.amount))
}

pub fn Ledger.matched(self) -> Matched {
  demands = @entries.map(entry => Demand {
    amount: entry.prepared.amount,
    named: entry.named,
    write_offs: entry.write_offs,
  })

  matching.match_credits(demands, @credited)
}

pub data Outcome { prepared: Claim, settlement: Settlement }

// What became of each claim on a supplier, as its agreement's statement would show it.
pub fn outcomes(edit tx: Tx, supplier: Int) -> List<Outcome> {
  all_with(edit tx, supplier).values().flat_map(ledger => {
    matched = ledger.matched()
    List.filled_by(ledger.entries.size, at => Outcome {
      prepared: ledger.entries[at].prepared,
      settlement: matched.settlements[at],
    })
  })
}
