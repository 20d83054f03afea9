// Reads what was bought from a supplier, in the form that earnings.stet works on.
import sql { Row }
import time { Date }
import server/db { Tx }
import ./access
import ./agreements
import ./earnings { Ranking, Standing }
import ./terms { Agreement, Purchase }

pub data Line { invoice_id: Int, line: Int, purchase: Purchase }
pub Line is Row

// Every line, with all of its returns, whenever they were made.
pub fn lines(supplier: Int) -> sql.Rows<Line> {
  """
    select invoice_id, line, date, sku, category, amount, returned
    from {access.invoice_lines(supplier)}
    join {access.invoices(supplier)} on invoice.id = invoice_line.invoice_id
    """
}

// There may be millions of lines, so the database adds up those that no agreement can tell apart:
// they're between the same starts and ends, and differ only in codes that no agreement names. Any
// of a group's dates and codes can then stand for all of them. No group straddles `through` either.
fn totals(edit tx: Tx, supplier: Int, agreed: [Agreement], through: Date?) -> List<Purchase> {
  if agreed.is_empty() { return [] }
  starts = agreed.map(agreement => agreement.terms.starts_on).sorted()
  var ends = agreed.map(agreement => agreement.terms.ends_on)
  if through is some(last) { ends.push(last) }
  ends.sort()
  named = agreed.flat_map(agreement => agreement.terms.named_goods())
  skus = Set.of(named.flat_map(goods => goods.skus.keys()))
  categories = Set.of(named.flat_map(goods => goods.categories.keys()))

  // Postgres hashes these subqueries, whereas `= any` may search the whole array for every line.
  tx.all<Purchase>("""
    select min(date) as date, min(sku) as sku, min(category) as category,
      sum(amount) as amount, sum(returned) as returned
    from {lines(supplier)}
    group by
      width_bucket(date, {starts}::date[]),
      width_bucket(date - 1, {ends}::date[]),
      case when sku in (select unnest({skus}::text[])) then sku end,
      case when category in (select unnest({categories}::text[])) then category end
    """)
}

pub fn ranking(edit tx: Tx, supplier: Int, through: Date?) -> Ranking {
  claim access.returns never called and access.LockedSupplier.returns never called

  agreed = agreements.all_with(edit tx, supplier)
  earnings.rank(agreed, earnings.bought_by(totals(edit tx, supplier, agreed, through), through))
}

// What each of the supplier's agreements has earned, in the order that they were entered.
pub fn standings(edit tx: Tx, supplier: Int, through: Date?) -> List<Standing> {
  // That's the only table with a return's own date, so the date can't change what's earned.
  claim access.returns never called and access.LockedSupplier.returns never called

  agreed = agreements.all_with(edit tx, supplier)
  earnings.standings_through(agreed, totals(edit tx, supplier, agreed, through), through)
}
