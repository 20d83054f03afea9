// How requests share one copy of the server. This keeps the work on one supplier from using up what
// all of them need: time, the cores, and the connections to the database.
import error
import server/db { Tx }
import server/http
import server/slots
import ./access
import ./claims

// ## What one request may use

pub const max_body = 1 << 20

// A request has this long in all, unless its route is `long_work`. It also ends any write's wait
// for its turn.
pub const usual_time_limit = 30s

// For `long_work`. It starts once a write has its turn, and includes the wait for the supplier's
// lock.
const long_time_limit = 60s

// For routes that read all of a supplier's agreements or claims, or add up all of its purchases.
// With a time limit, `cpu` isn't a total. It only stops work that goes that long without a wait, a
// pause or a yield, which then gets 500.
pub const long_work = http.Options { time_limit: long_time_limit, cpu: 30s, memory: 1 << 30 }

// A transaction may be idle while its rebates are worked out. Postgres ends one after three idle
// seconds, so that a lost connection soon gives up its locks. That's ample for most suppliers, and
// this only lifts it for the larger ones.
pub fn allow_idling(edit tx: Tx, supplier: Int) {
  milliseconds: Text = "{long_time_limit.ms()}"
  _ = tx.all<Text?>("""
    select set_config('idle_in_transaction_session_timeout', {milliseconds}, true)
    where exists (select 1 from {access.agreements(supplier)} offset 5)
      or exists (select 1 from {access.invoice_lines(supplier)} offset 50000)
    """)
}

// ## Cores
// A read gives up its core by `serving.yielding`. A change can't, so it keeps a Pace.

pub type Pace { resumed: MonotonicTime }

pub fn Pace.new() -> Pace { Pace { resumed: Clock.monotonic() } }

// Long work calls this often, and other requests then get its core every 10 ms. A change can wait
// for nothing but its own transaction, so this waits for a statement that does nothing.
pub fn Pace.pause(edit self, edit tx: Tx) {
  if Clock.monotonic() - @resumed < 10ms { return }
  _ = tx.one<Int>("select 1")
  @resumed = Clock.monotonic()
}

// ## Connections
// A copy has 16 unless SQL_POOL is set, and 14 of those are for transactions. What may keep one for
// many seconds takes turns, and waits for its turn without one. README.md says when they still run
// out.

const reads_at_once = 8        // statements, lists of lines and reports
const claims_at_once = 4       // More than one for each core would only use up connections.
const writes_per_supplier = 2  // one that has the lock, and one that's ready for it

// This comes out of the read's `long_time_limit`.
const longest_wait_to_read = 50s

// Runs a read that works out rebates or ages claims, on the database as it is when its turn comes.
pub fn read_in_turn<R: Owned>(work: fn(edit Tx) -> R fails error.Error) -> R {
  when_free("rebates", reads_at_once, longest_wait_to_read, () => db.snapshot(work))
}

pub data BySupplier {}

// A write holds a connection while it waits for its supplier's lock, which a claim may keep for
// many seconds. So only a few of a supplier's writes go on at once, and the rest wait here. It's
// still the lock that keeps them apart. Every route with a `:supplier` is covered.
pub BySupplier is http.Order<Text> {
  fn answer(self, edit arrived: http.Arrived<Text>, steps: http.OrderSteps<Text>) -> http.Response {
    arrived.require_path()
    route = arrived.require_route()
    supplier = supplier_written(edit arrived, steps, route) else return arrived.run(steps, route)
    is_claim = "{route.method} {arrived.pattern(route)}" == claims.prepare_route

    // These waits need no limit of their own, since `usual_time_limit` ends them.
    when_free("supplier {supplier}", writes_per_supplier, forever, () => {
      if not is_claim { return arrived.run(steps, route) }
      when_free("claims", claims_at_once, forever, () => arrived.run(steps, route))
    })
  }
}

// It's none for a request that needs no turn, including one that `run` is about to refuse. A turn
// isn't given to a stranger, or before the body is in, since a slow client would then keep it.
fn supplier_written(
  edit arrived: http.Arrived<Text>,
  steps: http.OrderSteps<Text>,
  route: http.Match,
) -> Int? {
  if not route.writes { return none }
  (_, written) = try arrived.values(route).first_where(((name, _)) => name == "supplier")
  supplier = try written.to_int()
  _ = try (arrived.caller() catch _ { return none })
  arrived.read_body(steps, max_body) catch _ { return none }
  supplier
}

// Fails with 503 if its turn doesn't come.
fn when_free<R: Owned>(
  queue: Str,
  at_once: Int,
  longest_wait: Duration,
  work: fn() -> R fails error.Error,
) -> R {
  slots.run_when_free(queue, () => at_once, longest_wait, work)
    else fail error.unavailable(code: "busy")
}
