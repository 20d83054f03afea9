// Clerks enter suppliers' invoices. One that was entered wrongly is deleted and entered again.
import error
import format
import json { Json }
import sql { Row }
import time { Date }
import server/db { Page, Tx }
import server/http { Created, SignedIn }
import server/verbs { Verbs }
import ./access { Clerk, LockedSupplier }
import ./fields { Added, Code, Day, Lines, NewCode, Paging }
import ./money { Amount, Money }

pub fn add_routes(edit router: http.Router<Text>) {
  router.query("GET /suppliers/:supplier/invoices", list_invoices)
  router.change("POST /suppliers/:supplier/invoices", add_invoice)
  router.query("GET /suppliers/:supplier/invoices/:id", show_invoice)
  router.change("DELETE /suppliers/:supplier/invoices/:id", delete_invoice)
}

pub data Heading { id: Int, number: Code, date: Date, total: Money }
pub Heading is Json, Row

pub fn heading(edit tx: Tx, supplier: Int, id: Int) -> Heading {
  error.found(tx.find<Heading>(access.invoices(supplier), id))
}

data Search is http.Query { number: Code? = none }

fn list_invoices(
  _: SignedIn<Text>,
  edit tx: Tx,
  supplier: Int,
  search: Search,
  paging: Paging,
) -> Page<Heading> {
  access.require_supplier(edit tx, supplier)
  var rows = access.invoices(supplier)
  if search.number is some(number) { rows = rows.where("number = {number}") }
  tx.page<Heading>(rows, "date, id", paging.page())
}

// An invoice's lines are numbered from 1.
data Line is Json, Row { line: Int, sku: Code, category: Code, amount: Money, returned: Money }
data Invoice is Json { heading: format.Flat<Heading>, lines: List<Line> }

fn show_invoice(_: SignedIn<Text>, edit tx: Tx, supplier: Int, id: Int) -> Invoice {
  Invoice {
    heading: format.Flat(heading(edit tx, supplier, id)),
    lines: tx.all<Line>(
      "select * from {access.invoice_lines(supplier)} where invoice_id = {id} order by line"
    ),
  }
}

data NewLine is Json { sku: NewCode, category: NewCode, amount: Amount }
data NewInvoice is Json { number: NewCode, date: Day, lines: Lines<NewLine> }
data LineRow is Row { supplier_id: Int, invoice_id: Int, line: Line }

fn add_invoice(clerk: Clerk, edit tx: Tx, supplier: Int, new: NewInvoice) -> Created<Added> {
  number = new.number.checked("number")
  lines = List.filled_by(new.lines.size, at => Line {
    line: at + 1,
    sku: new.lines[at].sku.checked("lines[{at}].sku"),
    category: new.lines[at].category.checked("lines[{at}].category"),
    amount: new.lines[at].amount,
    returned: 0,
  })

  locked = access.lock_supplier(edit tx, supplier)
  fields.refuse_future(new.date)
  total: Money = new.lines.sum(line => line.amount)
  added = tx.execute_one<Added>("""
    insert into {locked.invoices(clerk)} (supplier_id, number, date, total)
    values ({supplier}, {number}, {new.date}, {total})
    on conflict (supplier_id, number) do nothing returning id
    """)
    else fail error.conflict("That invoice has been entered already.", code: "duplicate")

  add_to_invoiced(edit tx, locked, total)
  rows = lines.map(line => LineRow { supplier_id: supplier, invoice_id: added.id, line })
  _ = tx.insert_all(locked.invoice_lines(clerk), rows)
  Created(added)
}

fn delete_invoice(clerk: Clerk, edit tx: Tx, supplier: Int, id: Int) {
  locked = access.lock_supplier(edit tx, supplier)
  invoice = heading(edit tx, supplier, id)
  if tx.one<Int>("select id from {access.returns(supplier)} where invoice_id = {id} limit 1")
      is not none {
    fail error.conflict("Delete the invoice's returns first.", code: "in_use")
  }

  tx.must_change("delete from {locked.invoices(clerk)} where id = {id}")
  add_to_invoiced(edit tx, locked, -invoice.total)
  tx.log_after_commit("account {clerk.id} deleted invoice {id}")
}

// This limit is what lets any sum of a supplier's purchases fit in a `money.Total`.
fn add_to_invoiced(edit tx: Tx, locked: LockedSupplier, change: Money) {
  changed = tx.execute_and_count("""
    update {locked.row()} set invoiced = invoiced + {change}
    where invoiced + {change} <= {money.max_total}
    """)

  if changed == 0 {
    fail error.conflict("This supplier's invoices would reach ten trillion.", code: "over_quota")
  }
}
