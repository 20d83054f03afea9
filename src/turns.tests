// A statement takes none of a scene's time, so a lock stands in for a long claim here. The script
// test/one_core_each_route.py has a real one.
import keys
import tasks
import server/db
import server/scenarios { Reply }
import server/test_db
import ./access
import ./office { Office, agreement, credit, goods_return, invoice, with_server, write_off }

with scenarios, Keys, keys.KeyChecks = office.fake_keys()

const crowd = 20  // more than the server has connections

// Holds the suppliers' locks for `held`, as another program might, and starts `work` a second in.
fn beside_locks<R: Owned + Copy>(
  suppliers: [Int],
  held: Duration,
  work: concurrent fn() -> R,
) -> R {
  (_, result) = tasks.all(
    () => hold_locks(suppliers, held),
    () => {
      _ = tasks.sleep(1s)
      work()
    },
  )

  result
}

fn hold_locks(suppliers: [Int], held: Duration) {
  with db.Pool = db.new_pool(), db.Db = test_db.of_scene() {
    db.transaction_no_retry(tx => {
      _ = tx.all<Text?>("select set_config('idle_in_transaction_session_timeout', '0', true)")
      for supplier in suppliers { _ = access.lock_supplier(edit tx, supplier) }
      _ = tasks.sleep(held)
    })
  }
}

// A request's status, and the whole seconds that it took, to the nearest.
fn timed(send: fn() -> Reply) -> (Int, Int) {
  began = Clock.now()
  status = send().status()
  (status, (Clock.now() - began + 500ms).seconds())
}

// While `suppliers` are locked, each of the crowd sends a request, and then `other_work` has to be
// done at once. Returns the statuses that the crowd gets in the end.
fn while_locked(
  suppliers: [Int],
  send: concurrent fn(Int) -> Reply,
  other_work: concurrent fn(),
) -> List<Int> {
  (statuses, _) = beside_locks(
    suppliers,
    10s,
    () => tasks.all(
      () => tasks.map_index(crowd, at => send(at).status()),
      () => {
        _ = tasks.sleep(1s)
        began = Clock.now()
        other_work()
        expect Clock.now() - began < 1s
      },
    ),
  )

  statuses
}

// Each kind of write, the status that it gets, and the seconds that it has once its turn comes.
// Even one that's refused waits for the lock.
table Write                | status: Int | seconds: Int {
  add_invoice              | 201         | 30
  add_return               | 201         | 30
  add_credit               | 201         | 30
  add_write_off            | 201         | 60
  add_agreement            | 201         | 60
  replace_terms            | 204         | 60
  prepare_claims           | 200         | 60
  delete_missing_credit    | 404         | 30
  delete_missing_agreement | 404         | 60
}

fn Write.send(self, acme: Office, at: Int) -> Reply {
  match self {
    :add_invoice => acme.enter("/invoices", invoice("{at}", "2026-02-01", [("pumps", 1)]))
    :add_return => acme.enter("/invoices/1/returns", goods_return("{at}", "2026-03-01", [(1, 1)]))
    :add_credit => acme.enter("/credits", credit("{at}", [(1, none, 1)]))
    :add_write_off => acme.write_off(1, 0.01)
    :add_agreement => acme.buyer.post(acme.path("/agreements"), agreement())
    :replace_terms => acme.buyer.put(acme.path("/agreements/1"), agreement())
    :prepare_claims => acme.prepare("2026-Q4")
    // Each of these spells the supplier's id in another way.
    :delete_missing_credit =>
      acme.clerk.delete("/suppliers/{acme.supplier.zero_pad(at + 1)}/credits/99")
    :delete_missing_agreement => acme.buyer.delete(acme.path("/agreements/99"))
  }
}

fn work_on(bolt: Office) {
  agreed = bolt.agree(agreement())
  _ = bolt.buy("a", "2026-02-01", [("pumps", 1000)])
  expect bolt.get("/agreements/{agreed}/statement").json_at("earned") == "20.00"
}

test "however many writes wait for one supplier, they hold up no request about another" {
  write = each(Write.all)
  with_server(() => {
    acme = Office.open()
    _ = acme.claim_twice()
    bolt = acme.with_supplier("Bolt")
    statuses = while_locked(
      [acme.supplier],
      at => write.send(acme, at),
      () => {
        work_on(bolt)
        expect bolt.prepare("2026-Q1").json_at("total") == "20.00"
      },
    )

    expect statuses == List.filled(crowd, write.status)
  })
}

test "however many suppliers have long claims, the others' records can be entered and read" {
  with_server(() => {
    bolt = Office.open()
    large = List.filled_by(crowd, at => bolt.with_supplier("{at}"))
    locked = large.map(one => one.supplier)
    statuses = while_locked(locked, at => large[at].prepare("2026-Q4"), () => work_on(bolt))
    expect statuses == List.filled(crowd, 200)
  })
}

test "invoices give up on a locked supplier after 30 seconds, and hold up nothing else" {
  with_server(() => {
    deal = Office.open().claim_twice()
    (acme, bolt) = (deal.acme, deal.acme.with_supplier("Bolt"))
    (waited, others) = beside_locks(
      [acme.supplier],
      45s,
      () => tasks.all(
        () => tasks.map_index(3, at => timed(() => Write.add_invoice.send(acme, at))),
        () => {
          _ = tasks.sleep(1s)
          (timed(() => deal.statement()), timed(() => Write.add_invoice.send(bolt, 0)))
        },
      ),
    )

    expect waited == List.filled(3, (503, 30)) and others == ((200, 0), (201, 0))
    expect acme.get("/invoices").int_at("items.size") == 2  // as before
    expect Write.add_invoice.send(acme, 0).status() == 201
  })
}

test "a fifth claim gives up on its turn after 30 seconds, and the four wait for their locks" {
  with_server(() => {
    fifth = Office.open()
    four = List.filled_by(4, at => fifth.with_supplier("{at}"))
    (waited, last) = beside_locks(
      four.map(one => one.supplier),
      45s,
      () => tasks.all(
        () => tasks.map_index(4, at => timed(() => four[at].prepare("2026-Q1"))),
        () => {
          _ = tasks.sleep(1s)
          timed(() => fifth.prepare("2026-Q1"))
        },
      ),
    )

    expect waited == List.filled(4, (200, 44)) and last == (503, 30)
  })
}

test "two of a supplier's writes wait for its lock as long as their route allows, and a third for 30 seconds" {
  write = each(Write.all)
  with_server(() => {
    acme = Office.open().claim_twice().acme
    waited = beside_locks(
      [acme.supplier],
      100s,
      () => tasks.map_index(3, at => timed(() => write.send(acme, at))),
    )
    expect waited.sorted() == [(503, 30), (503, write.seconds), (503, write.seconds)]
  })
}
