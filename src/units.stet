// Names and amounts. Each one's range is part of its type, so it's checked once, where it's read.

// The name of a material, a station or a batch. It has no capitals, so it has only one spelling.
pub type Name = Text where is_name(it)

fn is_name(text: Str) -> Bool {
  1 <= text.size <= 64 and text.bytes.all(c => c is 'a'..='z' | '0'..='9' | '-' | '_' | '.')
}

// Weights are in whole milligrams, up to a tonne.
pub const max_weight = 1_000_000_000
pub type Weight = Int where 0 <= it <= max_weight
pub type Amount = Int where 1 <= it <= max_weight

pub type Percent = Decimal(4)
pub const hundred_percent = 1_000_000  // in a Percent's units
