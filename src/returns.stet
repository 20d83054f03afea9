// Clerks enter returns against the invoice lines that the goods were bought on. A return only
// raises its lines' `returned`, so its own date plays no part in any rebate.
import error
import format
import json { Json }
import sql { Row }
import time { Date }
import server/db { Page, Tx }
import server/http { Created, SignedIn }
import server/verbs { Verbs }
import ./access { Clerk, LockedSupplier }
import ./fields { Added, Code, Day, Lines, NewCode, Paging }
import ./invoices
import ./money { Amount, Money }

pub fn add_routes(edit router: http.Router<Text>) {
  router.query("GET /suppliers/:supplier/invoices/:invoice/returns", list_returns)
  router.change("POST /suppliers/:supplier/invoices/:invoice/returns", add_return)
  router.query("GET /suppliers/:supplier/returns/:id", show_return)
  router.change("DELETE /suppliers/:supplier/returns/:id", delete_return)
}

data Heading is Json, Row { id: Int, invoice_id: Int, number: Code, date: Date }

fn list_returns(
  _: SignedIn<Text>,
  edit tx: Tx,
  supplier: Int,
  invoice: Int,
  paging: Paging,
) -> Page<Heading> {
  _ = invoices.heading(edit tx, supplier, invoice)
  tx.page<Heading>(access.returns(supplier).where("invoice_id = {invoice}"), "id", paging.page())
}

type Returned = Amount where it > 0

// `line` is the number of the invoice's line, and `amount` is the value of what went back.
data Line is Json, Row { line: Int, amount: Returned }
data Return is Json { heading: format.Flat<Heading>, lines: List<Line> }

fn show_return(_: SignedIn<Text>, edit tx: Tx, supplier: Int, id: Int) -> Return {
  heading = error.found(tx.find<Heading>(access.returns(supplier), id))
  lines = tx.all<Line>(
    "select * from {access.return_lines(supplier)} where return_id = {id} order by line"
  )
  Return { heading: format.Flat(heading), lines }
}

data NewReturn is Json { number: NewCode, date: Day, lines: Lines<Line> }
data LineRow is Row { supplier_id: Int, invoice_id: Int, return_id: Int, line: Line }

fn add_return(
  clerk: Clerk,
  edit tx: Tx,
  supplier: Int,
  invoice: Int,
  new: NewReturn,
) -> Created<Added> {
  number = new.number.checked("number")
  locked = access.lock_supplier(edit tx, supplier)
  if new.date < invoices.heading(edit tx, supplier, invoice).date {
    fail error.with_field(error.bad_request("That's before the goods were bought."), "date")
  }

  fields.refuse_future(new.date)
  added = tx.execute_one<Added>("""
    insert into {locked.returns(clerk)} (supplier_id, invoice_id, number, date)
    values ({supplier}, {invoice}, {number}, {new.date})
    on conflict (supplier_id, invoice_id, number) do nothing returning id
    """)
    else fail error.conflict("That return has been entered already.", code: "duplicate")

  check_lines(new.lines, tx.all<Money>("""
    select amount - returned from {access.invoice_lines(supplier)}
    where invoice_id = {invoice} order by line
    """))

  rows = new.lines.map(line => {
    LineRow { supplier_id: supplier, invoice_id: invoice, return_id: added.id, line }
  })

  _ = tx.insert_all(locked.return_lines(clerk), rows)
  recount(edit tx, clerk, locked, invoice, new.lines)
  Created(added)
}

// `kept` has what's left of each of the invoice's lines, in order.
fn check_lines(lines: [Line], kept: [Money]) {
  var seen = Set<Int>()
  for at, line in lines {
    if not (1 <= line.line <= kept.size) or not seen.add(line.line) {
      refusal = error.bad_request("Name each line once, by its number on the invoice.")
      fail error.with_field(refusal, "lines[{at}].line")
    }

    if line.amount > kept[line.line - 1] {
      refusal = error.conflict("That's more than is left of the line.", code: "over_returned")
      fail error.with_field(refusal, "lines[{at}].amount")
    }
  }
}

fn delete_return(clerk: Clerk, edit tx: Tx, supplier: Int, id: Int) {
  locked = access.lock_supplier(edit tx, supplier)
  heading = error.found(tx.find<Heading>(access.returns(supplier), id))
  lines = tx.execute_all<Line>(
    "delete from {locked.return_lines(clerk)} where return_id = {id} returning line, amount"
  )

  tx.must_change("delete from {locked.returns(clerk)} where id = {id}")
  recount(edit tx, clerk, locked, heading.invoice_id, lines)
  tx.log_after_commit("account {clerk.id} deleted return {id}")
}

fn recount(edit tx: Tx, clerk: Clerk, locked: LockedSupplier, invoice: Int, changed: [Line]) {
  tx.execute("""
    update {locked.invoice_lines(clerk)} set returned = (
      select coalesce(sum(return_line.amount), 0) from {access.return_lines(locked.id)}
      where return_line.invoice_id = {invoice} and return_line.line = invoice_line.line)
    where invoice_id = {invoice} and line = any({changed.map(line => line.line)})
    """)
}
