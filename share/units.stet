// The quantities that the lab deals in. A form shows the message that follows each `where`.

pub const max_age = 365
pub const max_cubes = 60

// Whole days since a pour was cast.
pub type Age = Int where 1 <= it <= max_age, "Enter an age from 1 to 365 days."

pub type CubeCount = Int where 1 <= it <= max_cubes, "Enter from 1 to 60 cubes."

// In megapascals.
pub type Strength = Decimal(1)

// The mean strength that a test should reach.
pub type Target = Strength where 0.1 <= it <= 200, "Enter a strength from 0.1 to 200 MPa."
