// A sum that remembers how large the numbers in it were, which is what its rounding error depends
// on, even where they cancel out.

// `gross` is the same sum as `net`, with each credit in it counted as an emission.
pub data Amount { net: F64 = 0.0, gross: F64 = 0.0 }

// Less than this share of the numbers that were added may be just rounding error, and hides nobody.
pub const max_residue = 1e-12

pub fn Amount.of(number: F64) -> Amount { Amount { net: number, gross: number.abs() } }

pub fn Amount.add(edit self, other: Amount) {
  @net += other.net
  @gross += other.gross
}

// The factor may not be negative.
pub fn Amount.times(self, factor: F64) -> Amount {
  Amount { net: @net * factor, gross: @gross * factor }
}

// How much of it may be just rounding error.
pub fn Amount.residue(self) -> F64 { @gross * max_residue }
