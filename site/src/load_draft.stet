// What a device keeps of a load that's been typed and isn't saved. crush_form.stet writes these
// drafts, and unsaved_typing.stet reads them back once their form has gone.
//
// A draft is stored under its name, with Reading's field names and the form's labels, and it
// outlasts a release. So changing any of those words loses the loads that devices hold, and the
// notices of their broken cubes. src/typing.tests opens one that an earlier release kept.
import drafts
import time
import ../../share/units { Load }

pub data Reading { cube: Int? = none, load: Load, day: time.Date? = none }

pub const cube_label = "Cube"
pub const load_label = "Load (kN)"

const before_test = "result for test "
const before_pour = " of pour "

pub fn name(number: Int, index: Int) -> Text { "{before_test}{index}{before_pour}{number}" }

// The pour's number and the test's index, if this is a load's draft.
pub fn test_of(draft: drafts.Summary) -> (Int, Int)? {
  rest = try draft.place.cut_text(before_test).1
  (index, number) = rest.cut_text(before_pour)
  (try (try number).to_int(), try index.to_int())
}

// `load` is as it was typed, so it may not be a Load.
pub data TypedLoad { cube: Int, load: Text }

// What's in a load's draft, once its form has gone. It's none if no load was typed.
pub fn typed_load(draft: drafts.Summary) -> TypedLoad? {
  cube = try draft.unshown.first_where(field => field.label == cube_label)
  load = try draft.unshown.first_where(field => field.label == load_label)
  if load.text.is_blank() { return none }
  TypedLoad { cube: try cube.text.cut(' ').0.to_int(), load: load.text }
}
