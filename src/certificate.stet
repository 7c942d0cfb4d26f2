// The signed record of a pour. It keeps each name, strength and verdict as it was at signing, so
// that neither a renaming nor a later release can change what it says.
import time
import ../share/description { Description, Phrase }
import ../share/outcome { Outcome }
import ../share/units { Age, CubeSize, Load, Strength, Target }
import ./certificate_rules
import ./finding { Finding }
import ./pour { Pour }
import ./verdict

pub type Remark = Text where it.char_count() <= 500, "Enter up to 500 characters."

// A test that was canceled has a reason and no outcome.
pub data CertifiedTest {
  age: Age,
  is_early: Bool,
  target: Target?,
  outcome: Outcome?,
  cancel_reason: Text?,
}

// `test` is a position in the certificate's tests, and `entered_by` is a name.
pub data CertifiedResult {
  test: Int,
  day: time.Date,
  age: Int,
  load: Load,
  strength: Strength,
  entered_by: Text,
  is_corrected: Bool,
}

pub type CertifiedCube = crushed(CertifiedResult) | written_off(reason: Text)

// Who did something, and the site's date then.
pub data Signature { name: Text, day: time.Date }

// What the chief is shown before signing. Its tests and cubes are in the pour's order.
pub data Contents {
  pour: Int,
  description: Description,
  mix_name: Text,
  cast_on: time.Date,
  cube_size: CubeSize,
  tests: List<CertifiedTest>,
  cubes: List<CertifiedCube>,
  finding: Finding,
  signed: Signature,
}

pub data Withdrawal { by: Signature, reason: Phrase }

pub data Certificate { contents: Contents, remark: Remark?, withdrawal: Withdrawal? = none }

// `name_of` gives the name on an account.
pub fn Contents.new(
  number: Int,
  emptied: Pour,
  signed: Signature,
  name_of: fn(Str) -> Text,
) -> Contents {
  claim certificate_rules.describes(result, emptied)
  claim result.pour == number and result.signed == signed
  claim result.finding == finding.of_pour(emptied)

  Contents {
    pour: number,
    description: emptied.description,
    mix_name: emptied.mix_name,
    cast_on: emptied.cast_on,
    cube_size: emptied.cube_size,
    tests: List.filled_by(emptied.tests.size, index => certify_test(emptied, index)),
    cubes: emptied.cubes.map(cube => match cube {
      :curing => panic("signing empties the tank")
      :written_off(reason) => CertifiedCube.written_off(reason)
      :crushed(crushing) => :crushed(CertifiedResult {
        test: crushing.test,
        day: emptied.day_at(crushing.age),
        age: crushing.age,
        load: crushing.load,
        strength: units.strength(crushing.load, emptied.cube_size),
        entered_by: name_of(crushing.entered_by),
        is_corrected: crushing.is_corrected,
      })
    }),
    finding: finding.of_pour(emptied),
    signed,
  }
}

fn certify_test(saved: Pour, index: Int) -> CertifiedTest {
  test = saved.tests[index]
  CertifiedTest {
    age: test.age,
    is_early: test.is_early(),
    target: test.target,
    outcome: verdict.of_test(saved, index),
    cancel_reason: test.cancel_reason,
  }
}
