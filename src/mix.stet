// A concrete mix, with the tests that the lab chief requires of every pour of it.
import ../share/units { Age, CubeCount, Target }

pub type MixName = Text
  where not it.is_blank() and it.char_count() <= 60, "Enter a name of up to 60 characters."

pub data Requirement { age: Age, cubes: CubeCount, target: Target? = none }

pub data Mix { name: MixName, tests: List<Requirement> }
