// Where an agreement stands, as its statement and the reports both show it.
import json { Json }
import server/db { Tx }
import ./earnings { Standing }
import ./ledgers { Ledger }
import ./matching { Balance }
import ./money { Money }
import ./purchases
import ./tiers { NextTier, Tier }

pub data Progress { counted: Money, tier: Tier?, next_tier: NextTier? }
pub Progress is Json { writes_null = true }

pub fn progress(standing: Standing) -> Progress {
  Progress {
    counted: standing.counted,
    tier: tiers.reached(standing.agreement.terms.tiers, standing.counted),
    next_tier: tiers.next(standing.agreement.terms.tiers, standing.counted),
  }
}

// An agreement's purchases, claims, credits and write-offs, as they are now.
pub data Position { standing: Standing, ledger: Ledger }

pub fn all_with(edit tx: Tx, supplier: Int) -> List<Position> {
  books = ledgers.books_with(edit tx, supplier)
  purchases.standings_yielding(edit tx, supplier)
    .map(standing => Position { ledger: books.ledger(standing.agreement.id), standing })
}

// What one agreement earns depends on the others, but only its own ledger has to be matched.
pub fn find(edit tx: Tx, supplier: Int, agreement: Int) -> Position? {
  books = ledgers.books_with(edit tx, supplier)
  standings = purchases.standings_yielding(edit tx, supplier)
  standing = try standings.first_where(one => one.agreement.id == agreement)
  Position { standing, ledger: books.ledger(agreement) }
}

pub fn Position.balance(self) -> Balance {
  claim result.earned == @standing.earned and result.credited == @ledger.credited
  claim result.claimed == @ledger.outcomes.sum(one => one.prepared.value.amount)
  claim result.written_off == @ledger.outcomes.sum(one => one.settlement.value.written_off)

  claimed = @ledger.outcomes.sum(one => one.prepared.value.amount)
  written_off = @ledger.outcomes.sum(one => one.settlement.value.written_off)
  matching.balance(@standing.earned, claimed, @ledger.credited, written_off)
}
