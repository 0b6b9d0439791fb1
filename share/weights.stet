// Weights are whole grams, so nothing is ever rounded.

// The limit of a tonne catches grams that were typed where kilograms were meant.
pub const max_grams = 1_000_000

pub type Grams = Int where 1 <= it <= max_grams, "Enter from 1 to 1,000,000 grams."

pub type Kilograms = Decimal(3) where 0.001 <= it <= 1000, "Enter from 0.001 to 1,000 kg."

pub fn kilograms(grams: Grams) -> Kilograms { Kilograms.units(grams) }

// Shows every gram, as in "750 g", "2.5 kg" and "1.001 kg".
pub fn weight_text(grams: Int) -> Text {
  if grams < 1000 { return "{grams} g" }
  var fraction = (grams % 1000).zero_pad(3)
  while fraction.ends_with("0") { fraction.truncate(fraction.size - 1) }
  if fraction.is_empty() { "{grams / 1000} kg" } else { "{grams / 1000}.{fraction} kg" }
}

expect [0, 999, 1000, 1001, 1050, 2500, 10_000].map(weight_text)
  == ["0 g", "999 g", "1 kg", "1.001 kg", "1.05 kg", "2.5 kg", "10 kg"]

pub const max_portions = 40

pub type Portions = List<Grams> where 1 <= it.size <= max_portions, "Make from 1 to 40 portions."

// Divides a weight as evenly as whole grams allow. The first shares get the odd grams.
pub fn even_shares(grams: Size, count: Size) -> List<Int> {
  require count >= 1
  claim result.size == count and result.sum() == grams
  claim every share in result { grams / count <= share <= grams / count + 1 }

  (least, odd_grams) = (grams / count, grams % count)
  var shares = List<Int>()
  for i in 0..count {
    invariant shares.sum() == least * i + min(i, odd_grams)

    shares.push(if i < odd_grams { least + 1 } else { least })
  }

  shares
}

expect even_shares(1001, 3) == [334, 334, 333]
