// Reads what was bought from a supplier, in the form that earnings.stet works on.
import error
import json
import serving
import sql { Row }
import time { Date }
import server/db { Tx }
import ./access
import ./agreements
import ./earnings { Ranking, Standing }
import ./fields { Code }
import ./groups { Distinctions }
import ./terms { Agreement, Purchase }
import ./turns { Pace }

pub data Line { invoice_id: Int, line: Int, purchase: Purchase }
pub Line is Row

// Lends `query` every line, with all of its returns, whenever they were made.
//
// Postgres expects one row of a supplier that it hasn't analyzed yet, so left to itself it may
// compare every line with every invoice. Only a nested loop does that, and they're off meanwhile.
pub fn with_lines<R: Owned>(
  edit tx: Tx,
  supplier: Int,
  query: fn(edit Tx, sql.Rows<Line>) -> R fails error.Error,
) -> R {
  _ = tx.all<Text?>("select set_config('enable_nestloop', 'off', true)")
  found = query(edit tx, """
    select invoice_id, line, date, sku, category, amount, returned
    from {access.invoice_lines(supplier)}
    join {access.invoices(supplier)} on invoice.id = invoice_line.invoice_id
    """)

  _ = tx.all<Text?>("select set_config('enable_nestloop', null, true)")  // back to its default
  found
}

// Adds up the lines that have the same `groups.Key`. Any of a group's dates and codes can stand for
// all of them.
fn totals(edit tx: Tx, supplier: Int, known: Distinctions) -> List<Purchase> {
  Distinctions { starts, ends, skus, categories } = known
  if starts.is_empty() { return [] }  // There are no agreements.

  with_lines(edit tx, supplier, (same, lines) => same.all<Purchase>("""
    select min(date) as date, min(sku) as sku, min(category) as category,
      sum(amount) as amount, sum(returned) as returned
    from {lines}
    group by
      width_bucket(date, {starts}::date[]),
      width_bucket(date - 1, {ends}::date[]),
      case when {as_keys(skus)}::jsonb ? sku then sku end,
      case when {as_keys(categories)}::jsonb ? category then category end
    """))
}

// Postgres finds an object's key by a binary search, whatever plan it picks. With an array, a
// subquery or a join, it may go through all of the codes for every line.
fn as_keys(codes: Set<Code>) -> Text { json.encode(Map.of(codes.keys(), code => (code, true))) }

// All that a supplier's rebates are worked out from.
data Inputs { agreed: List<Agreement>, bought: List<Purchase> }

// The lines are grouped for these agreements and this day. Later ones aren't left out yet.
fn read_inputs(edit tx: Tx, supplier: Int, through: Date?) -> Inputs {
  claim if succeeds {
    last agreements.all_with(_, supplier) returned agreed
      and last totals(_, supplier, known) returned bought
      and identical(known, groups.distinctions(agreed, through))
      and identical(result, Inputs { agreed, bought })
  }

  turns.allow_idling(edit tx, supplier)
  agreed = agreements.all_with(edit tx, supplier)
  bought = totals(edit tx, supplier, groups.distinctions(agreed, through))
  Inputs { agreed, bought }
}

// That's the only table with a return's own date, so the date can't change what's earned.
spec fn reads_no_returns() -> Bool {
  access.returns never called and access.LockedSupplier.returns never called
}

// These came from the proved calculation, on this supplier's inputs and up to this day.
spec fn are_worked_out(standings: [Standing], supplier: Int, through: Date?) -> Bool {
  last read_inputs(_, supplier, through) returned inputs
    and last earnings.standings_through(agreed, bought, through, _) returned found
    and identical(agreed, inputs.agreed)
    and identical(bought, inputs.bought)
    and identical(standings, found)
}

// What each of the supplier's agreements has earned, in the order that they were entered. This is
// for a change, which holds the supplier's lock and can't yield its core, so it pauses.
pub fn standings_pausing(edit tx: Tx, supplier: Int, through: Date) -> List<Standing> {
  claim reads_no_returns()
  claim if succeeds { are_worked_out(result, supplier, through) }

  Inputs { agreed, bought } = read_inputs(edit tx, supplier, through)
  var pace = Pace.new()
  earnings.standings_through(agreed, bought, through, () => pace.pause(edit tx))
}

// The same for a read, on all that has been entered. Yielding suits a crowd of reads better than
// pausing does.
pub fn standings_yielding(edit tx: Tx, supplier: Int) -> List<Standing> {
  claim reads_no_returns()
  claim if succeeds { are_worked_out(result, supplier, none) }

  Inputs { agreed, bought } = read_inputs(edit tx, supplier, none)
  serving.yielding(() => earnings.standings_through(agreed, bought, none, earnings.no_pause))
}

// The order in which the supplier's agreements get their pick of the lines, for a read.
pub fn ranking_yielding(edit tx: Tx, supplier: Int, through: Date?) -> Ranking {
  claim reads_no_returns()
  claim if succeeds {
    last read_inputs(_, supplier, through) returned inputs
      and last earnings.rank(ranked, judged, _) returned found
      and identical(ranked, inputs.agreed)
      and identical(judged, earnings.bought_by(inputs.bought, through))
      and identical(result, found)
  }

  Inputs { agreed, bought } = read_inputs(edit tx, supplier, through)
  serving.yielding(
    () => earnings.rank(agreed, earnings.bought_by(bought, through), earnings.no_pause)
  )
}
