// Gathers what has been claimed, credited and written off under each agreement, and has
// matching.stet match it. This reads no purchases, so it's quick even for a large supplier.
import format
import json { Json }
import sql { Row }
import server/db { Tx }
import ./access
import ./claims { Claim }
import ./credits
import ./matching { Demand, Settlement }
import ./money { Money, Total }

// A claim, and what became of it. In JSON, the two are one object.
pub data Outcome { prepared: format.Flat<Claim>, settlement: format.Flat<Settlement> }
pub Outcome is Json

// One agreement's claims, oldest first, the sum of all its credits, and the part of that sum that
// no claim has asked for.
pub data Ledger { outcomes: List<Outcome>, credited: Total, unmatched: Money }

// What all of a supplier's ledgers are matched from. The first two are by agreement, and the others
// by claim.
pub type Books {
  claimed: Map<Int, List<Claim>>,
  credited: Map<Int, Total>,
  named: Map<Int, Total>,
  write_offs: Map<Int, Total>,
}

pub fn books_with(edit tx: Tx, supplier: Int) -> Books {
  Books {
    credited: credits.totals(edit tx, supplier),
    named: credits.named_totals(edit tx, supplier),
    write_offs: write_off_totals(edit tx, supplier),
    claimed: claims.all_on(edit tx, supplier).group_by(prepared => prepared.agreement_id),
  }
}

data Sum is Row { claim_id: Int, amount: Total }

// By claim. The database's rule `write_offs_in_range` is why each sum fits in a Total.
fn write_off_totals(edit tx: Tx, supplier: Int) -> Map<Int, Total> {
  sums = tx.all<Sum>(
    "select claim_id, sum(amount) as amount from {access.write_offs(supplier)} group by claim_id"
  )

  Map.of(sums, sum => (sum.claim_id, sum.amount))
}

pub fn Books.ledger(self, agreement: Int) -> Ledger {
  credited = @credited.get(agreement) else 0
  prepared = @claimed.get(agreement) else return @settle([], credited)
  @settle(prepared, credited)
}

fn Books.settle(self, prepared: [Claim], credited: Total) -> Ledger {
  claim result.credited == credited and result.outcomes.size == prepared.size
  claim last matching.match_credits(demands, credited) returned matched
    and result.unmatched == matched.unmatched
    and demands.size == prepared.size
    and every at, one in prepared {
      demands[at].amount == one.amount
        and demands[at].named == (@named.get(one.id) else 0)
        and demands[at].write_offs == (@write_offs.get(one.id) else 0)
        and result.outcomes[at].prepared.value == one
        and result.outcomes[at].settlement.value == matched.settlements[at]
    }

  demands = prepared.map(one => Demand {
    amount: one.amount,
    named: @named.get(one.id) else 0,
    write_offs: @write_offs.get(one.id) else 0,
  })

  matched = matching.match_credits(demands, credited)
  outcomes = List.filled_by(prepared.size, at => Outcome {
    prepared: format.Flat(prepared[at]),
    settlement: format.Flat(matched.settlements[at]),
  })

  Ledger { outcomes, credited, unmatched: matched.unmatched }
}

// What became of each claim on a supplier, as its agreement's statement would show it.
pub fn outcomes(edit tx: Tx, supplier: Int) -> List<Outcome> {
  books = books_with(edit tx, supplier)
  books.claimed.keys().flat_map(agreement => books.ledger(agreement).outcomes)
}
