// Works out a certificate's bonus and each collector's share of it. It reads and writes nothing.
import decimal
import ./fields { Grams }

// Kobo for each certified kilogram, up to ₦10,000.
pub type Rate = Int where 0 <= it <= 1_000_000

// Returns the bonus for a certified weight, in whole kobo.
pub fn total(grams: Grams, kobo_per_kg: Rate) -> Int {
  // The sponsor never funds more than their rate, and collectors lose less than a kobo.
  claim result * 1000 <= grams * kobo_per_kg < (result + 1) * 1000

  grams * kobo_per_kg / 1000
}

// Shares a bonus among collectors, by the weight that each of them sold into the bale.
pub fn shares(kobo: Int, sold_grams: [Int]) -> List<Int> {
  require kobo >= 0, not sold_grams.is_empty(), sold_grams.all(grams => grams > 0)
  claim never panics

  // Every kobo goes to a collector, and no share is negative.
  claim result.size == sold_grams.size and result.sum() == kobo
  claim every share in result { share >= 0 }

  // Each share is less than a kobo from the exact one.
  spec whole = sold_grams.sum()
  claim every i in 0..sold_grams.size {
    (result[i] - 1) * whole < kobo * sold_grams[i] < (result[i] + 1) * whole
  }

  decimal.split_by_weights(kobo, sold_grams) else panic("every weight is positive")
}
