// How far a loop may fail to close, in either direction.

// Tenths of a millimeter.
pub type Allowance = Int where it >= 0

// Tenths of a millimeter for each root of a kilometer.
pub type Rate = Int where 1 <= it <= 1000

pub type Tolerance = flat(Allowance) | per_root_km(rate: Rate, least: Allowance?)

pub fn Tolerance.needs_lengths(self) -> Bool { self is :per_root_km(_, _) }

// Whether a loop of `length` meters may have this error. Both sides of
// |error| <= rate * sqrt(length / 1000) are squared, so that there's no root to round.
pub spec fn permits(tolerance: Tolerance, length: Int, error: Int) -> Bool {
  match tolerance {
    :flat(most) => -most <= error <= most
    :per_root_km(rate, least) => 1000 * error * error <= rate * rate * length
      or (least is some(floor) and -floor <= error <= floor)
  }
}

// The largest error that a loop of `length` meters may have.
pub fn Tolerance.allowance(self, length: Int) -> Allowance {
  require length >= 0
  claim every error: Int { permits(self, length, error) == (-result <= error <= result) }

  match self {
    :flat(most) => most
    :per_root_km(rate, least) => max((rate * rate * length / 1000).isqrt(), least else 0)
  }
}

pub fn is_within(error: i128, allowance: Allowance) -> Bool {
  claim result == (error <= allowance and -error <= allowance)

  -allowance <= error <= allowance
}

// A crew is never held to a stricter limit for leveling farther, or for giving a least allowance.
pub proof fn never_stricter(
  rate: Rate,
  least: Allowance?,
  shorter: Size,
  longer: Size,
  error: Int,
) {
  require shorter <= longer
  claim if permits(:per_root_km(rate, none), shorter, error) {
    permits(:per_root_km(rate, least), longer, error)
  }
}
