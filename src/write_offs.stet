// Managers write off the part of a claim that we no longer expect to be paid. A write-off stays as
// it was entered, and matching.stet works out how much of it counts.
import error
import json { Json }
import sql { Row }
import time { Date }
import server/db { Page, Tx }
import server/http { Created, SignedIn }
import server/row
import server/verbs { Verbs }
import ./access { Manager }
import ./fields { Added, Paging }
import ./ledgers
import ./money { Money }

pub fn add_routes(edit router: http.Router<Text>) {
  router.query("GET /suppliers/:supplier/write-offs", list_write_offs)
  router.change("POST /suppliers/:supplier/write-offs", add_write_off)
  router.query("GET /suppliers/:supplier/write-offs/:id", show_write_off)
  router.change("DELETE /suppliers/:supplier/write-offs/:id", delete_write_off)
}

data WriteOff is Json, Row {
  id: Int,
  claim_id: Int,
  amount: Money,
  reason: Text,
  account_id: Int,
  date: Date,
}

fn list_write_offs(
  _: SignedIn<Text>,
  edit tx: Tx,
  supplier: Int,
  paging: Paging,
) -> Page<WriteOff> {
  access.require_supplier(edit tx, supplier)
  tx.page<WriteOff>(access.write_offs(supplier), "id", paging.page())
}

fn show_write_off(_: SignedIn<Text>, edit tx: Tx, supplier: Int, id: Int) -> WriteOff {
  error.found(tx.find<WriteOff>(access.write_offs(supplier), id))
}

type Positive = Money where it > 0
type Reason = Text where not it.is_blank() and it.char_count() <= 200, "needs 1 to 200 characters"

data NewWriteOff is Json { claim_id: Int, amount: Positive, reason: Reason }

fn add_write_off(manager: Manager, edit tx: Tx, supplier: Int, new: NewWriteOff) -> Created<Added> {
  locked = access.lock_supplier(edit tx, supplier)
  outcomes = ledgers.outcomes(edit tx, supplier)
  outcome = outcomes.first_where(one => one.prepared.value.id == new.claim_id)
    else fail error.with_field(
      error.bad_request("That isn't a claim on this supplier."),
      "claim_id",
    )

  if new.amount > outcome.settlement.value.outstanding {
    refusal =
      error.conflict("That's more than the claim has outstanding.", code: "over_written_off")
    fail error.with_field(refusal, "amount")
  }

  Created(row.required(tx.execute_one<Added>("""
    insert into {locked.write_offs(manager)} (supplier_id, claim_id, amount, reason, account_id, date)
    values ({supplier}, {new.claim_id}, {new.amount}, {new.reason}, {manager.id}::text::bigint,
      {time.date(Clock.now())})
    returning id
    """)))
}

fn delete_write_off(manager: Manager, edit tx: Tx, supplier: Int, id: Int) {
  locked = access.lock_supplier(edit tx, supplier)
  tx.must_change("delete from {locked.write_offs(manager)} where id = {id}")
  tx.log_after_commit("account {manager.id} deleted write-off {id}")
}
