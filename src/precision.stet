// Fixed-point arithmetic on votes. An amount is a whole number of units, and a unit is one step of
// the last decimal place, so sums are exact and only `share` ever rounds.

// With no places, a winner's ballot could only move on whole or not at all, so it would count twice
// or be thrown away. With nine, a billion votes still fit in an Int several times over.
pub type Places = Int where 1 <= it <= 9

pub type Rounding = down | up | nearest

pub data Precision { places: Places, rounding: Rounding }

// Returns the number of units in one vote.
pub fn Precision.one_vote(self) -> Int {
  claim result >= 1
  claim result == 10.power(@places)

  10.pow(@places)
}

// This is what `share` returns, for claims to use.
pub spec fn Precision.exact_share(self, amount: Int, part: Int, whole: Int) -> Int {
  opaque

  claim if amount >= 0 and 0 <= part <= whole { 0 <= result <= amount }
  claim if amount >= 0 and part == whole >= 1 { result == amount }
  claim if amount == 0 or part == 0 { result == 0 }

  if whole < 1 { return 0 }
  match @rounding {
    :down => amount * part / whole
    :up => (amount * part + whole - 1) / whole
    :nearest => (2 * amount * part + whole) / (2 * whole)
  }
}

// Returns `amount * part / whole`, rounded once.
pub fn Precision.share(self, amount: Int, part: Int, whole: Int) -> Int {
  require amount >= 0, 0 <= part <= whole, whole >= 1

  claim result == @exact_share(amount, part, whole)
  claim 0 <= result <= amount
  claim -whole < amount * part - result * whole < whole
  claim match @rounding {
    :down => result * whole <= amount * part
    :up => result * whole >= amount * part
    :nearest => -whole <= 2 * (amount * part - result * whole) < whole
  }

  rounded = match @rounding {
    :down => amount.mul_div(part, whole, :floor)
    :up => amount.mul_div(part, whole, :ceiling)
    :nearest => amount.mul_div(part, whole, :half_up)
  }

  rounded else panic("a share is no larger than its amount")
}

// Writes an amount with all of its decimal places.
pub fn Precision.format(self, amount: Int) -> Text {
  sign = if amount < 0 { "-" } else { "" }
  units = amount.abs()
  "{sign}{units / @one_vote()}.{(units % @one_vote()).zero_pad(@places)}"
}
