// What a supplier has promised, and which purchases the promise is about.
import json { Json }
import sql { Row }
import time { Date }
import ./fields { Code, Day, Name }
import ./money { Total }
import ./tiers { Basis, Tiers }

// Goods that were bought, and how much of them has been returned since. `date` is the invoice's,
// and is the only one, so a return reduces the period of its purchase.
pub data Purchase { date: Date, sku: Code, category: Code, amount: Total, returned: Total }
  where returned <= amount

pub Purchase is Row

pub fn Purchase.net(self) -> Total { @amount - @returned }

pub type Codes = Set<Code> where it.size <= 500

// The products that are named, and those in the categories that are named.
pub data Goods { categories: Codes = Set(), skus: Codes = Set() }
pub Goods is Json

// With no `only`, it's everything but the exceptions.
pub data Scope { only: Goods? = none, except: Goods = Goods {} }
pub Scope is Json

pub const max_agreements = 200  // for each supplier

pub type AgreementIds = List<Int> where it.size <= max_agreements

// How long the supplier has to pay a claim, from the day that it's prepared.
pub type PaymentDays = Int where 0 <= it <= 365

pub data Terms {
  name: Name,
  starts_on: Day,
  ends_on: Day,  // the last day that's included
  basis: Basis,
  tiers: Tiers,
  counts: Scope,  // what counts toward a threshold
  earns: Scope,   // what the rate is paid on
  priority: Int = 0,
  excludes: AgreementIds = [],
  payment_days: PaymentDays = 30,
} where starts_on <= ends_on, "can't end before it starts"

pub Terms is Json { is_saved = true }

pub data Agreement { id: Int, terms: Terms }
pub Agreement is Json

fn Goods.has(self, purchase: Purchase) -> Bool {
  @categories.has(purchase.category) or @skus.has(purchase.sku)
}

fn Scope.has(self, purchase: Purchase) -> Bool {
  if @only is some(wanted) and not wanted.has(purchase) { return false }
  not @except.has(purchase)
}

fn Terms.runs_on(self, date: Date) -> Bool { @starts_on <= date <= @ends_on }

pub fn Terms.is_counted(self, purchase: Purchase) -> Bool {
  claim result == falls_under(self, @counts, purchase)

  @runs_on(purchase.date) and @counts.has(purchase)
}

// Whether the purchase would earn, given a tier and no agreement that excludes this one.
pub fn Terms.is_eligible(self, purchase: Purchase) -> Bool {
  claim result == falls_under(self, @earns, purchase)

  @runs_on(purchase.date) and @earns.has(purchase)
}

// The rule for a period and a scope. Claims use this, and never the code's own tests above, so that
// a slip in those can't change what's claimed.
pub spec fn falls_under(agreed: Terms, scope: Scope, purchase: Purchase) -> Bool {
  if purchase.date < agreed.starts_on or agreed.ends_on < purchase.date { return false }
  if scope.except.skus.has(purchase.sku) { return false }
  if scope.except.categories.has(purchase.category) { return false }
  wanted = scope.only else return true
  wanted.skus.has(purchase.sku) or wanted.categories.has(purchase.category)
}

// It's enough for either to name the other.
pub fn Agreement.clashes_with(self, other: Agreement) -> Bool {
  @terms.excludes.has(other.id) or other.terms.excludes.has(@id)
}
