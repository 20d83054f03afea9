// A statement takes none of a scene's time, so a lock stands in for a long claim here. The script
// test/long_claim.py has a real one.
import keys
import tasks
import server/db
import server/scenarios { Reply }
import server/test_db
import ./access
import ./office { Office, agreement, credit, goods_return, invoice, with_server, write_off }

with scenarios, Keys, keys.KeyChecks = office.fake_keys()

const crowd = 20  // more than the server has connections

fn lock_for_ten_seconds(suppliers: [Int]) {
  with db.Pool = db.new_pool(), db.Db = test_db.of_scene() {
    db.transaction_no_retry(tx => {
      _ = tx.all<Text?>("select set_config('idle_in_transaction_session_timeout', '0', true)")
      for supplier in suppliers { _ = access.lock_supplier(edit tx, supplier) }
      _ = tasks.sleep(10s)
    })
  }
}

// While `suppliers` are locked, each of the crowd sends a request, and then `other_work` has to be
// done at once. Returns the statuses that the crowd gets in the end.
fn while_locked(
  suppliers: [Int],
  send: concurrent fn(Int) -> Reply,
  other_work: concurrent fn(),
) -> List<Int> {
  (_, (statuses, _)) = tasks.all(
    () => lock_for_ten_seconds(suppliers),
    () => {
      _ = tasks.sleep(1s)
      tasks.all(
        () => tasks.map_index(crowd, at => send(at).status()),
        () => {
          _ = tasks.sleep(1s)
          began = Clock.now()
          other_work()
          expect Clock.now() - began < 1s
        },
      )
    },
  )

  statuses
}

// Each kind of write, and the status that it gets. Even one that's refused waits for the lock.
table Write                | status: Int {
  add_invoice              | 201
  add_return               | 201
  add_credit               | 201
  add_write_off            | 201
  add_agreement            | 201
  replace_terms            | 204
  prepare_claims           | 200
  delete_missing_credit    | 404
  delete_missing_agreement | 404
}

fn Write.send(self, acme: Office, at: Int) -> Reply {
  match self {
    :add_invoice => acme.enter("/invoices", invoice("{at}", "2026-02-01", [("pumps", 1)]))
    :add_return => acme.enter("/invoices/1/returns", goods_return("{at}", "2026-03-01", [(1, 1)]))
    :add_credit => acme.enter("/credits", credit("{at}", [(1, none, 1)]))
    :add_write_off => acme.write_off(1, 0.01)
    :add_agreement => acme.buyer.post(acme.path("/agreements"), agreement())
    :replace_terms => acme.buyer.put(acme.path("/agreements/1"), agreement())
    :prepare_claims => acme.prepare("2026-Q4")
    // Each of these spells the supplier's id in another way.
    :delete_missing_credit =>
      acme.clerk.delete("/suppliers/{acme.supplier.zero_pad(at + 1)}/credits/99")
    :delete_missing_agreement => acme.buyer.delete(acme.path("/agreements/99"))
  }
}

fn work_on(bolt: Office) {
  agreed = bolt.agree(agreement())
  _ = bolt.buy("a", "2026-02-01", [("pumps", 1000)])
  expect bolt.get("/agreements/{agreed}/statement").json_at("earned") == "20.00"
}

test "however many writes wait for one supplier, they hold up no request about another" {
  write = each(Write.all)
  with_server(() => {
    acme = Office.open()
    _ = acme.claim_twice()
    bolt = acme.with_supplier("Bolt")
    statuses = while_locked(
      [acme.supplier],
      at => write.send(acme, at),
      () => {
        work_on(bolt)
        expect bolt.prepare("2026-Q1").json_at("total") == "20.00"
      },
    )

    expect statuses == List.filled(crowd, write.status)
  })
}

test "however many suppliers have long claims, the others' records can be entered and read" {
  with_server(() => {
    bolt = Office.open()
    large = List.filled_by(crowd, at => bolt.with_supplier("{at}"))
    locked = large.map(one => one.supplier)
    statuses = while_locked(locked, at => large[at].prepare("2026-Q4"), () => work_on(bolt))
    expect statuses == List.filled(crowd, 200)
  })
}
