// Where an agreement stands, as its statement and the reports both show it.
import json { Json }
import server/db { Tx }
import ./earnings { Standing }
import ./ledgers { Ledger }
import ./matching { Balance }
import ./money { Money }
import ./purchases
import ./tiers { NextTier, Tier }

pub data Progress { counted: Money, tier: Tier?, next_tier: NextTier? }
pub Progress is Json { writes_null = true }

pub fn progress(standing: Standing) -> Progress {
  Progress {
    counted: standing.counted,
    tier: tiers.reached(standing.agreement.terms.tiers, standing.counted),
    next_tier: tiers.next(standing.agreement.terms.tiers, standing.counted),
  }
}

// An agreement's purchases, claims, credits and write-offs, as they are now.
pub data Position { standing: Standing, ledger: Ledger }

pub fn all_with(edit tx: Tx, supplier: Int) -> List<Position> {
  var by_agreement = ledgers.all_with(edit tx, supplier)
  purchases.standings_yielding(edit tx, supplier).map(standing => Position {
    ledger: by_agreement.swap_remove(standing.agreement.id) else Ledger {},
    standing,
  })
}

pub fn Position.balance(self) -> Balance {
  claim result.earned == @standing.earned and result.credited == @ledger.credited
  claim result.claimed == @ledger.outcomes.sum(one => one.prepared.value.amount)
  claim result.written_off == @ledger.outcomes.sum(one => one.settlement.value.written_off)

  claimed = @ledger.outcomes.sum(one => one.prepared.value.amount)
  written_off = @ledger.outcomes.sum(one => one.settlement.value.written_off)
  matching.balance(@standing.earned, claimed, @ledger.credited, written_off)
}
