// Exact fractions that are zero or more, for odds and expected times.
import big { Nat }

// Arithmetic doesn't reduce a fraction, since that costs more than it saves. So use `is_at_most`
// to compare two, and not `==`.
pub data Fraction { numerator: Nat, denominator: Nat } where not denominator.is_zero()

pub fn nat(number: Size) -> Nat { Nat.from_u64(u64(number)) }

pub fn whole(number: Size) -> Fraction { Fraction { numerator: nat(number), denominator: nat(1) } }

pub fn Fraction.plus(self, other: Fraction) -> Fraction {
  claim is_ratio(
    result,
    @numerator.value() * other.denominator.value() + other.numerator.value() * @denominator.value(),
    @denominator.value() * other.denominator.value(),
  )

  // A long sum over one denominator doesn't make it grow.
  claim if @denominator.value() == other.denominator.value() {
    result.denominator.value() == @denominator.value()
      and result.numerator.value() == @numerator.value() + other.numerator.value()
  }

  // Nor does adding a whole number.
  claim if other.denominator.value() == 1 {
    result.denominator.value() == @denominator.value()
      and result.numerator.value()
        == @numerator.value() + other.numerator.value() * @denominator.value()
  }

  proof @denominator.equals_by_value(other.denominator)
  if @denominator == other.denominator {
    return Fraction { numerator: @numerator.add(other.numerator), denominator: copy @denominator }
  }

  Fraction {
    numerator: @numerator.mul(other.denominator).add(other.numerator.mul(@denominator)),
    denominator: @denominator.mul(other.denominator),
  }
}

pub fn Fraction.times(self, factor: Size) -> Fraction {
  Fraction { numerator: @numerator.mul(nat(factor)), denominator: @denominator }
}

pub fn Fraction.divided_by(self, divisor: Fraction) -> Fraction {
  require not divisor.numerator.is_zero()

  Fraction {
    numerator: @numerator.mul(divisor.denominator),
    denominator: @denominator.mul(divisor.numerator),
  }
}

pub fn Fraction.is_at_most(self, other: Fraction) -> Bool {
  claim result == at_most(self, other)

  @numerator.mul(other.denominator).compare(other.numerator.mul(@denominator)) <= 0
}

pub fn Fraction.floor(self) -> Nat { quotient(@numerator, @denominator) }

// Returns the nearest whole number. A half is rounded up.
pub fn Fraction.rounded(self) -> Nat {
  // result - 1/2 <= self < result + 1/2
  claim (2 * result.value() - 1) * @denominator.value() <= 2 * @numerator.value()
  claim 2 * @numerator.value() < (2 * result.value() + 1) * @denominator.value()

  @plus(whole(1).divided_by(whole(2))).floor()
}

// Writes the fraction in lowest terms, as in "3/8", or "2" if it's whole.
pub fn Fraction.exact_text(self) -> Text {
  common = @numerator.gcd(@denominator)
  numerator = quotient(@numerator, common)
  if common == @denominator { return "{numerator}" }
  "{numerator}/{quotient(@denominator, common)}"
}

// Writes the fraction to the nearest tenth, as in "0.4".
pub fn Fraction.tenths_text(self) -> Text {
  digits = @times(10).rounded().decimal().pad_start(2, '0')
  "{digits.first_bytes(digits.size - 1)}.{digits.last_bytes(1)}"
}

fn quotient(dividend: Nat, divisor: Nat) -> Nat {
  division = dividend.div_rem(divisor) else panic("a denominator is never zero")
  division.quotient
}

pub spec fn is_ratio(value: Fraction, above: Int, below: Int) -> Bool {
  below > 0 and value.numerator.value() * below == above * value.denominator.value()
}

pub spec fn at_most(a: Fraction, b: Fraction) -> Bool {
  a.numerator.value() * b.denominator.value() <= b.numerator.value() * a.denominator.value()
}

pub proof fn at_most_is_transitive(a: Fraction, b: Fraction, c: Fraction) {
  about at_most(a, b), at_most(b, c)
  claim if at_most(a, b) and at_most(b, c) { at_most(a, c) }
}
