// The names and quantities that contracts, usage and bills have in common.

// Names a supplier or a region. It has one spelling, so that "EU" and "eu" can't be two regions.
pub type Code = Text where is_code(it), "must be 1 to 64 lower-case letters, digits or hyphens"

const code_characters = ascii_set("abcdefghijklmnopqrstuvwxyz0123456789-")

fn is_code(text: Str) -> Bool {
  1 <= text.size <= 64 and text.bytes.all(byte => code_characters.has(byte))
}

pub type Volume = Decimal(3)

// One region's traffic in a day.
pub type DailyGigabytes = Volume where 0 <= it <= 100_000_000

// One region's traffic in a quarter, or a part of it. It has room for 92 of the largest days.
pub type Gigabytes = Volume where 0 <= it <= 10_000_000_000
