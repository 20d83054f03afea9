// Keeps the work on one supplier from using up what all of them share: the server's cores, and its
// sixteen connections to the database.
import error
import server/db { Tx }
import server/http
import server/slots

// ## Cores

pub type Pace { resumed: MonotonicTime }

pub fn Pace.new() -> Pace { Pace { resumed: Clock.monotonic() } }

// Long work calls this often, and other requests then get its core every 10 ms. A change can wait
// for nothing but its own transaction, so this waits for a statement that does nothing.
pub fn Pace.pause(edit self, edit tx: Tx) {
  if Clock.monotonic() - @resumed < 10ms { return }
  _ = tx.one<Int>("select 1")
  @resumed = Clock.monotonic()
}

// ## Connections

pub const max_body = 1 << 20  // for any request

pub data BySupplier {}

// A write holds a connection while it waits for its supplier's lock, which a claim may keep for
// many seconds. So only two of a supplier's writes go on at once, and the rest wait here without
// one. It's still the lock that keeps them apart. Every route with a `:supplier` is covered. Claims
// take turns too, as more than one for each core would only use up connections.
pub BySupplier is http.Order<Text> {
  fn answer(self, edit arrived: http.Arrived<Text>, steps: http.OrderSteps<Text>) -> http.Response {
    arrived.require_path()
    route = arrived.require_route()
    supplier = supplier_written(edit arrived, steps, route) else return arrived.run(steps, route)
    is_claim = arrived.pattern(route) == "/suppliers/:supplier/claims"
    when_free("supplier {supplier}", 2, () => {
      if not is_claim { return arrived.run(steps, route) }
      when_free("claims", 4, () => arrived.run(steps, route))
    })
  }
}

// It's none for a request that needs no turn, including one that `run` is about to refuse. A turn
// isn't given to a stranger, or before the body is in, since a slow client would then keep it.
fn supplier_written(
  edit arrived: http.Arrived<Text>,
  steps: http.OrderSteps<Text>,
  route: http.Match,
) -> Int? {
  if not route.writes { return none }
  (_, written) = try arrived.values(route).first_where(((name, _)) => name == "supplier")
  supplier = try written.to_int()
  _ = try (arrived.caller() catch _ { return none })
  arrived.read_body(steps, max_body) catch _ { return none }
  supplier
}

// Fails with 503 if its turn doesn't come. A request's own time limit may end the wait sooner.
pub fn when_free<R: Owned>(queue: Str, at_once: Int, work: fn() -> R fails error.Error) -> R {
  slots.run_when_free(queue, () => at_once, 50s, work) else fail error.unavailable(code: "busy")
}
