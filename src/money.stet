// Amounts of money, exact to the cent. The office works in one currency.

pub type Money = Decimal(2)

// Fifteen digits, which every JSON reader keeps exact.
pub const max_total: Money = 9_999_999_999_999.99

// A total of purchases, or of what they earn.
pub type Total = Money where 0 <= it <= max_total

// The value of one line of an invoice.
pub type Amount = Money where 0 <= it <= 999_999_999_999.99
