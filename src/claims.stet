// Prepares a quarter's claims on a supplier, under all of its agreements or just some. What they've
// earned is always worked out together, since one that's passed over can still take a line.
import error
import json { Json }
import sql { Row }
import time { Date }
import server/db { Page, Tx }
import server/http { SignedIn }
import server/row
import server/row_ids
import server/verbs { Verbs }
import ./access { Buyer, LockedSupplier }
import ./agreements
import ./earnings { Standing }
import ./fields { Paging }
import ./money { Money }
import ./purchases
import ./quarter { Quarter }
import ./terms

pub fn add_routes(edit router: http.Router<Text>) {
  router.query("GET /suppliers/:supplier/claims", list_claims)
  router.change(prepare_route, prepare_claims)
}

// turns.stet limits how many of these run at once.
pub const prepare_route = "POST /suppliers/:supplier/claims"

// A claim keeps the figures that it was worked out from. A negative `amount` gives back some of
// what was claimed before.
pub data Claim {
  id: Int,
  agreement_id: Int,
  quarter: Quarter,
  prepared_at: Moment,
  due_on: Date,
  counted: Money,
  earning: Money,
  earned: Money,
  claimed_before: Money,
  amount: Money,
}

pub Claim is Json, Row

// A claim is never deleted, so a repeated request can always be shown it again.
pub Claim is row_ids.Searchable { skip quarter, due_on }

// A claim has its own copy of `payment_days`, so that new terms can't move the day that it's due.
const columns: Sql = "*, (prepared_at at time zone 'UTC')::date + payment_days as due_on"

pub fn all_on(edit tx: Tx, supplier: Int) -> List<Claim> {
  tx.all<Claim>("select {columns} from {access.claims(supplier)} order by id")
}

// What there is to claim now, which is negative if more has been claimed than is earned.
pub fn unclaimed(standing: Standing, earlier: [Claim]) -> Money {
  claim result.units == left_to_claim(standing, earlier)

  var left: Money = standing.earned
  for prepared in earlier {
    if prepared.agreement_id == standing.agreement.id { left -= prepared.amount }
  }

  left
}

spec fn left_to_claim(standing: Standing, earlier: [Claim]) -> Int {
  standing.earned.units - earlier.sum(prepared => {
    if prepared.agreement_id == standing.agreement.id { prepared.amount.units } else { 0 }
  })
}

data Search is http.Query { quarter: Quarter? = none }

fn list_claims(
  _: SignedIn<Text>,
  edit tx: Tx,
  supplier: Int,
  search: Search,
  paging: Paging,
) -> Page<Claim> {
  access.require_supplier(edit tx, supplier)
  var rows: sql.Rows<Claim> = "select {columns} from {access.claims(supplier)}"
  if search.quarter is some(wanted) { rows = rows.where("quarter = {wanted}") }
  tx.page<Claim>(rows, "id", paging.page())
}

type Choice = List<Int> where 1 <= it.size <= terms.max_agreements

data Request { quarter: Quarter, agreement_ids: Choice? = none }

// A claim can't be undone, so a null isn't taken to mean every agreement.
Request is Json { null_is_none = false }

fn Request.chooses(self, standing: Standing) -> Bool {
  claim result == is_chosen(self, standing)

  ids = @agreement_ids else return true
  ids.has(standing.agreement.id)
}

spec fn is_chosen(request: Request, standing: Standing) -> Bool {
  if request.agreement_ids is some(ids) { ids.has(standing.agreement.id) } else { true }
}

data Prepared is Json { claims: List<Claim>, total: Money }

fn prepare_claims(buyer: Buyer, edit tx: Tx, supplier: Int, request: Request) -> Prepared {
  // The figures are read under the supplier's lock, and stop at the quarter's last day.
  claim before all_on(_, id) {
    id == supplier and access.lock_supplier(id: supplier) returned _
  }

  claim before purchases.standings_pausing(_, id, through) {
    id == supplier
      and access.lock_supplier(id: supplier) returned _
      and through == request.quarter.last_day()
  }

  // The claims are made from just those figures, which don't depend on the choice.
  claim before save_chosen(_, _, locked, asked, standings, earlier) {
    locked.id == supplier
      and identical(asked, request)
      and last all_on returned all_earlier
      and last purchases.standings_pausing returned all_standings
      and identical(earlier, all_earlier)
      and identical(standings, all_standings)
  }

  claim if succeeds { save_chosen returned _ }

  locked = access.lock_supplier(edit tx, supplier)
  check_choice(edit tx, supplier, request)
  advance_to(edit tx, locked, request.quarter)
  earlier = all_on(edit tx, supplier)
  standings = purchases.standings_pausing(edit tx, supplier, request.quarter.last_day())
  claims = save_chosen(edit tx, buyer, locked, request, standings, earlier)
  Prepared { total: claims.sum(prepared => prepared.amount), claims }
}

fn check_choice(edit tx: Tx, supplier: Int, request: Request) {
  ids = request.agreement_ids else return
  agreed = agreements.ids_with(edit tx, supplier)
  for at, id in ids {
    if not agreed.has(id) {
      refusal = error.bad_request("That isn't an agreement with this supplier.")
      fail error.with_field(refusal, "agreement_ids[{at}]")
    }

    if ids[..at].has(id) {
      fail error.with_field(error.bad_request("That one is listed twice."), "agreement_ids[{at}]")
    }
  }
}

// Records that the supplier has been claimed on up to this quarter. The latest may be prepared
// again, which only claims what has changed since.
fn advance_to(edit tx: Tx, locked: LockedSupplier, quarter: Quarter) {
  last_day = quarter.last_day()
  if last_day >= time.date(Clock.now()) {
    fail error.conflict("That quarter hasn't ended.", code: "quarter_open")
  }

  // Going back would give up what the later quarters earned.
  advanced = tx.execute_and_count("""
    update {locked.row()} set claimed_through = {last_day}
    where claimed_through is null or claimed_through <= {last_day}
    """)

  if advanced == 0 {
    fail error.conflict("A later quarter has been prepared.", code: "quarter_passed")
  }
}

fn save_chosen(
  edit tx: Tx,
  buyer: Buyer,
  locked: LockedSupplier,
  request: Request,
  standings: [Standing],
  earlier: [Claim],
) -> List<Claim> {
  // Each claim is for a chosen agreement, and is what the figures leave to claim.
  claim before save(_, _, on, quarter, standing, amount) {
    on.id == locked.id
      and quarter == request.quarter
      and standings.has(standing)
      and is_chosen(request, standing)
      and amount != 0
      and amount.units == left_to_claim(standing, earlier)
  }

  // No chosen agreement with something to claim is left out.
  claim if succeeds {
    every due in standings {
      left_to_claim(due, earlier) == 0
        or not is_chosen(request, due)
        or any save(_, _, _, _, saved, _) returned _ { identical(saved, due) }
    }
  }

  // We never ask for more under one agreement while leaving too much claimed under one that it
  // excludes.
  claim before save(_, _, _, _, standing, amount) {
    every other in standings {
      if amount > 0 and are_exclusive(standing, other) and left_to_claim(other, earlier) < 0 {
        is_chosen(request, other)
      }
    }
  }

  refuse_double_claims(request, standings, earlier)
  var claims = List<Claim>()
  for standing in standings {
    amount = unclaimed(standing, earlier)
    if amount != 0 and request.chooses(standing) {
      claims.push(save(edit tx, buyer, locked, request.quarter, standing, amount))
    }
  }

  claims
}

// When a line moves between agreements that exclude each other, one gives it back as the other
// claims it. Passing over the first would leave it claimed under both. A claim doesn't keep its
// lines, so anything that the first has to give back may be such a line.
fn refuse_double_claims(request: Request, standings: [Standing], earlier: [Claim]) {
  claim fails == any passed in standings {
    not is_chosen(request, passed)
      and left_to_claim(passed, earlier) < 0
      and any chosen in standings {
        is_chosen(request, chosen)
          and are_exclusive(chosen, passed)
          and left_to_claim(chosen, earlier) > 0
      }
  }

  owing = standings.filter(passed => not request.chooses(passed) and unclaimed(passed, earlier) < 0)
  for chosen in standings {
    rival =
      owing.first_where(passed => passed.agreement.clashes_with(chosen.agreement)) else continue
    if request.chooses(chosen) and unclaimed(chosen, earlier) > 0 {
      (giver, taker) = (rival.agreement.id, chosen.agreement.id)
      fail error.conflict(
        "Choose agreement {giver} too. It has money to give back, which {taker} may be claiming again.",
        code: "give_back_needed",
      )
    }
  }
}

spec fn are_exclusive(one: Standing, other: Standing) -> Bool {
  one.agreement.terms.excludes.has(other.agreement.id)
    or other.agreement.terms.excludes.has(one.agreement.id)
}

// main.stet claims that nothing else writes a claim, and that this is only reached as above.
fn save(
  edit tx: Tx,
  buyer: Buyer,
  locked: LockedSupplier,
  quarter: Quarter,
  standing: Standing,
  amount: Money,
) -> Claim {
  row.required(tx.execute_one<Claim>("""
    insert into {locked.claims(buyer)}
      (supplier_id, agreement_id, quarter, counted, earning, earned, claimed_before, amount,
        payment_days)
    values ({locked.id}, {standing.agreement.id}, {quarter}, {standing.counted},
      {standing.earning}, {standing.earned}, {standing.earned - amount}, {amount},
      {standing.agreement.terms.payment_days})
    returning {columns}
    """))
}
