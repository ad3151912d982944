// The names and quantities that contracts, usage and bills have in common.

// Names a supplier or a region. It has one spelling, so that "EU" and "eu" can't be two regions.
pub type Code = Text where is_code(it), "must be 1 to 64 lower-case letters, digits or hyphens"

const code_characters = ascii_set("abcdefghijklmnopqrstuvwxyz0123456789-")

fn is_code(text: Str) -> Bool {
  1 <= text.size <= 64 and text.bytes.all(byte => code_characters.has(byte))
}

// What people call a contract or a bill.
pub type Label = Text
  where not it.is_blank() and it.char_count() <= 200, "must be 1 to 200 characters"

pub type Volume = Decimal(3)

// One region's traffic in a day.
pub type DailyGigabytes = Volume where 0 <= it <= 100_000_000

// One region's traffic in a quarter, or a part of it. It has room for 92 of the largest days.
pub type Gigabytes = Volume where 0 <= it <= 10_000_000_000

// How far each of a bill's charges may be from our own figure, for a supplier that rounds.
pub type Tolerance = Volume where 0 <= it <= 10

// Amounts and prices are in the contract's currency.
pub type Money = Decimal(2)
pub type Amount = Money where 0 <= it <= 100_000_000_000_000

pub type Rate = Decimal(6)
pub type Price = Rate where 0 <= it <= 10_000

// Whether the amount is the exact product, rounded to the nearest cent, and a half upward.
pub spec fn is_cost(amount: Amount, gigabytes: Gigabytes, price: Price) -> Bool {
  -5_000_000 < amount.units * 10_000_000 - gigabytes.units * price.units <= 5_000_000
}

pub fn cost(gigabytes: Gigabytes, price: Price) -> Amount {
  claim is_cost(result, gigabytes, price)

  cents = gigabytes.units.mul_div(price.units, 10_000_000, :half_up)
  Money.units(cents else panic("the largest volume at the largest price fits"))
}

expect cost(1, 0.005) == 0.01 and cost(1, 0.004999) == 0 and cost(1234.5, 0.02) == 24.69
expect cost(10_000_000_000, 10_000) == 100_000_000_000_000
