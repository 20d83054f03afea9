// groups.stet proves that lines with the same key may be added up. This tests that the query adds
// up just those.
import json { Json }
import keys
import random { Rng }
import server/db
import server/scenarios
import server/test_db
import ./fields { Code }
import ./money { Money }
import ./office { Office, added_id, with_server }
import ./terms { code, day }

with scenarios, Keys, keys.KeyChecks = office.fake_keys()

const days: List<Text> = [
  "0001-01-01", "2024-02-28", "2024-02-29", "2024-03-01", "2025-12-31", "2026-01-01", "2026-01-02",
]

// Each is both a product and a category. Some mean something in Postgres's notation for an array.
const codes: List<Text> = ["a", "b", "null", `{a,b}`, `"\`, "é"]

data Item is Json { sku: Code, category: Code, amount: Money }

// Buys every product in every category on every day, and later returns part of some lines.
fn buy_everything(edit rng: Rng, acme: Office) -> List<Purchase> {
  var entered = List<Purchase>()
  for date in days {
    items = codes.flat_map(sku => codes.map(category => {
      Item {
        sku: code(sku),
        category: code(category),
        amount: Money.units(100 + rng.below(1_000_000)),
      }
    }))

    body = json.object().put("number", date).put("date", date).put("lines", items).finish()
    id = added_id(acme.enter("/invoices", body))
    returned = List.filled_by(items.size, _ => Money.units(rng.below(3) * 50))
    parts = List.filled_by(items.size, at => (at + 1, returned[at])).filter(part => part.1 > 0)
    _ = acme.send_back(id, "r", "2027-02-01", parts)
    for at, item in items {
      Item { sku, category, amount } = item
      entered.push(Purchase { date: day(date), sku, category, amount, returned: returned[at] })
    }
  }

  entered
}

// Several agreements may start or end on one day.
fn some_days(edit rng: Rng) -> List<Date> {
  choices = days + ["9999-12-31"]
  List.filled_by(1 + rng.below(4), _ => day(choices[rng.below(choices.size)])).sorted()
}

fn some_codes(edit rng: Rng) -> Set<Code> {
  Set.of(rng.sample(codes, rng.below(codes.size + 1)).map(text => code(text)))
}

fn sums_by_key(known: Distinctions, purchases: [Purchase]) -> Map<groups.Key, (Money, Money)> {
  var sums = Map<groups.Key, (Money, Money)>()
  for purchase in purchases {
    edit sum = sums.get_or_insert(known.key(purchase), (0, 0))
    sum = (sum.0 + purchase.amount, sum.1 + purchase.returned)
  }

  sums
}

test "the query has one group for each key, with the sums of the lines that have it" {
  set_time_limit(120s)
  var rng = random.new(1)
  with_server(() => {
    acme = Office.open()
    entered = buy_everything(edit rng, acme)
    _ = buy_everything(edit rng, acme.with_supplier("Bolt"))
    with db.Pool = db.new_pool(), db.Db = test_db.of_scene() {
      for _ in 0..200 {
        known = Distinctions {
          starts: some_days(edit rng),
          ends: some_days(edit rng),
          skus: some_codes(edit rng),
          categories: some_codes(edit rng),
        }

        found = db.snapshot(tx => totals(edit tx, acme.supplier, known))
        expected = sums_by_key(known, entered)
        expect sums_by_key(known, found) == expected and found.size == expected.size
      }
    }
  })
}

// Postgres picks a plan by its settings and by statistics that may be stale. If any plan went
// through the codes for each line, this would take a billion steps.
test "the query is quick with the most codes that agreements can name, whatever the plan" {
  set_time_limit(120s)
  most = Set.of(List.filled_by(terms.max_agreements * 4 * 500, at => code("{at}")))
  year = [day("2026-01-01"), day("2026-12-31")]
  known = Distinctions { starts: [year[0]], ends: [year[1]], skus: most, categories: most }
  plan = each("force_custom_plan", "force_generic_plan")
  with_server(() => {
    acme = Office.open()
    _ = acme.buy("a", "2026-02-01", List.filled(2500, ("pumps", Money.units(100))))
    with db.Pool = db.new_pool(), db.Db = test_db.of_scene() {
      found = db.snapshot(tx => {
        for (name, value) in [
          ("plan_cache_mode", plan),
          ("work_mem", "64kB"),
          ("enable_hashjoin", "off"),
          ("enable_mergejoin", "off"),
          ("enable_memoize", "off"),
          ("statement_timeout", "20s"),
        ] {
          _ = tx.one<Text?>("select set_config({name}, {value}, true)")
        }

        totals(edit tx, acme.supplier, known)
      })

      expect found.size == 1 and found[0].amount == 2500
    }
  })
}
