// The write-off of a cube that was crushed for a test which had been canceled. Its reason is all
// that's saved to tell it from any other, so these words can't change.
import ./units { Load }

const opening = "Crushed at "
const closing = " kN for a canceled test"

pub fn reason(load: Load) -> Text {
  claim says_crushed(result)

  "{opening}{load}{closing}"
}

// The reason may have been typed by hand, so its load can be written in any way.
pub fn says_crushed(written: Str) -> Bool {
  rest = written.trim().strip_prefix(opening) else return false
  load = rest.strip_suffix(closing) else return false
  load.bytes.any(byte => byte.is_digit())
}

expect reason(400) == "Crushed at 400.0 kN for a canceled test"
expect says_crushed("Crushed at {each("0.1", "400", "1,130.25", "99999")} kN for a canceled test")
expect says_crushed(" Crushed at 400.0 kN for a canceled test ")
expect not says_crushed(each("", "Dropped", "Crushed by a forklift", "Crushed at 400.0 kN"))
expect not says_crushed("Crushed at {each("", " ", "many ")}kN for a canceled test")
expect not says_crushed("Not Crushed at 400.0 kN for a canceled test")
