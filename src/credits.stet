// Clerks enter the credit notes that suppliers send. One that was entered wrongly is deleted and
// entered again.
import error
import format
import json { Json }
import sql { Row }
import time { Date }
import server/db { Page, Tx }
import server/http { Created, SignedIn }
import server/verbs { Verbs }
import ./access { Clerk }
import ./agreements
import ./fields { Added, Code, Day, Lines, NewCode, Paging }
import ./money { Money, Total }

pub fn add_routes(edit router: http.Router<Text>) {
  router.query("GET /suppliers/:supplier/credits", list_credits)
  router.change("POST /suppliers/:supplier/credits", add_credit)
  router.query("GET /suppliers/:supplier/credits/:id", show_credit)
  router.change("DELETE /suppliers/:supplier/credits/:id", delete_credit)
}

data Sum is Row { agreement_id: Int, credited: Total }

// What has been credited under each agreement, by its id. One with no credits is left out.
pub fn totals(edit tx: Tx, supplier: Int) -> Map<Int, Total> {
  sums = tx.all<Sum>("""
    select agreement_id, sum(amount) as credited from {access.credit_lines(supplier)}
    group by agreement_id
    """)

  Map.of(sums, sum => (sum.agreement_id, sum.credited))
}

data NamedSum is Row { claim_id: Int, named: Total }

// What the lines that name each claim add up to, by its id. Negative lines elsewhere can offset any
// amount of these, so nothing limits the sum. It's cut off at the largest claim that there could
// be, since what's beyond a claim is matched as if it named none.
pub fn named_totals(edit tx: Tx, supplier: Int) -> Map<Int, Total> {
  sums = tx.all<NamedSum>("""
    select claim_id, least(sum(amount), {money.max_total}) as named
    from {access.credit_lines(supplier)} where claim_id is not null group by claim_id
    """)

  Map.of(sums, sum => (sum.claim_id, sum.named))
}

data Heading is Json, Row { id: Int, number: Code, date: Date }

fn list_credits(_: SignedIn<Text>, edit tx: Tx, supplier: Int, paging: Paging) -> Page<Heading> {
  access.require_supplier(edit tx, supplier)
  tx.page<Heading>(access.credits(supplier), "id", paging.page())
}

// It's negative if the supplier takes back some of what it had credited.
type Credited = Money where it != 0 and -money.max_total <= it <= money.max_total

data Line is Json, Row { agreement_id: Int, claim_id: Int? = none, amount: Credited }
data Credit is Json { heading: format.Flat<Heading>, lines: List<Line> }

fn show_credit(_: SignedIn<Text>, edit tx: Tx, supplier: Int, id: Int) -> Credit {
  heading = error.found(tx.find<Heading>(access.credits(supplier), id))
  lines = tx.all<Line>(
    "select * from {access.credit_lines(supplier)} where credit_id = {id} order by line"
  )

  Credit { heading: format.Flat(heading), lines }
}

data NewCredit is Json { number: NewCode, date: Day, lines: Lines<Line> }
data LineRow is Row { supplier_id: Int, credit_id: Int, line: Int, credited: Line }

// The database's rules `credits_in_range` and `named_credits_in_range` refuse one that takes back
// more than was credited.
fn add_credit(clerk: Clerk, edit tx: Tx, supplier: Int, new: NewCredit) -> Created<Added> {
  number = new.number.checked("number")
  locked = access.lock_supplier(edit tx, supplier)
  fields.refuse_future(new.date)
  agreed = agreements.ids_with(edit tx, supplier)
  if new.lines.find_where(line => not agreed.has(line.agreement_id)) is some(at) {
    refusal = error.bad_request("That isn't an agreement with this supplier.")
    fail error.with_field(refusal, "lines[{at}].agreement_id")
  }

  check_claims(edit tx, supplier, new.lines)
  added = tx.execute_one<Added>("""
    insert into {locked.credits(clerk)} (supplier_id, number, date)
    values ({supplier}, {number}, {new.date})
    on conflict (supplier_id, number) do nothing returning id
    """)
    else fail error.conflict("That credit has been entered already.", code: "duplicate")

  rows = List.filled_by(new.lines.size, at => {
    LineRow { supplier_id: supplier, credit_id: added.id, line: at + 1, credited: new.lines[at] }
  })

  _ = tx.insert_all(locked.credit_lines(clerk), rows)
  Created(added)
}

data Payable is Row { id: Int, agreement_id: Int }

fn check_claims(edit tx: Tx, supplier: Int, lines: [Line]) {
  ids = lines.filter_map(line => line.claim_id)
  if ids.is_empty() { return }
  payable = Set.of(
    tx.all<Payable>(
      "select id, agreement_id from {access.claims(supplier)} where id = any({ids}) and amount > 0"
    )
  )

  for at, line in lines {
    id = line.claim_id else continue
    if not payable.has(Payable { id, agreement_id: line.agreement_id }) {
      refusal = error.bad_request("That isn't a positive claim under the line's agreement.")
      fail error.with_field(refusal, "lines[{at}].claim_id")
    }
  }
}

fn delete_credit(clerk: Clerk, edit tx: Tx, supplier: Int, id: Int) {
  locked = access.lock_supplier(edit tx, supplier)
  tx.must_change("delete from {locked.credits(clerk)} where id = {id}")
  tx.log_after_commit("account {clerk.id} deleted credit {id}")
}
