// The quantities that the lab deals in. A form shows the message that follows each `where`.

pub const max_age = 365
pub const max_cubes = 60

// Whole days since a pour was cast.
pub type Age = Int where 1 <= it <= max_age, "Enter an age from 1 to 365 days."

pub type CubeCount = Int where 1 <= it <= max_cubes, "Enter from 1 to 60 cubes."

// In megapascals.
pub type Strength = Decimal(1)

// The mean strength that a test should reach.
pub type Target = Strength where 0.1 <= it <= 200, "Enter a strength from 0.1 to 200 MPa."

// The load at which a cube failed, in kilonewtons.
pub type Load = Decimal(1) where 0.1 <= it <= 5_000, "Enter a load from 0.1 to 5,000 kN."

pub table CubeSize | side_mm: Int {
  large            | 150
  small            | 100
}

// The load over the cube's face, to the nearest 0.1 MPa. A megapascal is 1,000 kN to a million mm².
pub fn strength(load: Load, size: CubeSize) -> Strength {
  spec face = size.side_mm * size.side_mm
  claim -face < 2 * (result.units * face - load.units * 1_000) <= face

  match size {
    :large => Strength.units((load.units * 4 + 45) / 90)
    :small => Strength.units((load.units + 5) / 10)
  }
}

expect strength(1125, :large) == 50 and strength(1123.9, :large) == 50
expect strength(1123.8, :large) == 49.9
expect strength(402.5, :small) == 40.3 and strength(402.4, :small) == 40.2
