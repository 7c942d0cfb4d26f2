// A pour's strength against its age, with a dot for each cube and a dash for each target.
import ../../share/shown_pour { ShownPour, ShownTest }
import ../../share/units { Strength }

// The edges of the plot, in the drawing's units.
const left = 34.0
const right = 384.0
const top = 24.0
const bottom = 184.0

// `step` is the megapascals from one grid line to the next. The plot is four steps high.
type Scale { last_age: Int, step: Int }

fn Scale.new(tests: [ShownTest]) -> Scale {
  results = tests.flat_map(test => test.results)
  ages = tests.map(test => test.age) + results.map(result => result.age)
  strengths =
    results.map(result => result.strength.units) + tests.map(test => test.target?.units else 0)
  Scale { last_age: ages.max() else 1, step: 5 * max(1, (strengths.max() else 0).ceil_div(200)) }
}

// Concrete gains most of its strength early, so ages are spaced by their square roots.
fn Scale.x(self, age: Int) -> F64 { left + (right - left) * (F64(age) / F64(@last_age)).sqrt() }

fn Scale.y(self, strength: Strength) -> F64 {
  bottom - (bottom - top) * F64(strength.units) / F64(@step * 40)
}

// The tests' ages, without any whose label would run into the one before it.
fn Scale.labeled_ages(self, tests: [ShownTest]) -> List<Int> {
  var ages: List<Int> = [0]
  for test in tests {
    if @x(test.age) - @x(ages.last() else 0) >= 20.0 { ages.push(test.age) }
  }

  ages
}

// The points of a line from the day of casting through the mean at each age.
fn Scale.curve(self, tests: [ShownTest]) -> Text {
  results = tests.flat_map(test => test.results)
  var points = "{left},{bottom}"
  for age in Set.of(results.map(result => result.age).sorted()) {
    strengths = results.filter(result => result.age == age).map(result => result.strength)
    mean = strengths.sum().div(strengths.size, :down)
    points.add(" {@x(age).to_fixed(1)},{@y(mean).to_fixed(1)}")
  }

  points
}

pub view StrengthChart(pour: ShownPour) {
  live tests = pour.tests.filter(test => test.status != :canceled or not test.results.is_empty())
  live scale = Scale(@tests)

  <svg
    class="chart"
    viewBox="0 0 400 220"
    role="img"
    aria-label="Strength against age. Each figure is also under Tests."
  >
    <Axes scale={@scale} ages={@scale.labeled_ages(@tests)}/>
    <polyline class="curve" points={@scale.curve(@tests)}/>
    for test in @tests {
      if test.target is some(target) {
        (x, y) = (@scale.x(test.age), @scale.y(target))
        <line class="target" x1={x - 10.0} x2={x + 10.0} y1={y} y2={y}/>
      }
      for result in test.results {
        <circle
          class.early={test.is_early()}
          cx={@scale.x(result.age)}
          cy={@scale.y(result.strength)}
          r="3.5"
        />
      }
    }
  </svg>
  <small class="muted">"Each dot is a cube, and each dash is a target."</small>
}

view Axes(scale: Scale, ages: List<Int>) {
  <text x="4" y="10">"MPa"</text>
  for i in 0..=4 {
    y = scale.y(Strength.units(i * scale.step * 10))
    <line class="grid" x1={left} x2={right} y1={y} y2={y}/>
    <text class="strength" x={left - 6.0} y={y + 4.0} text-anchor="end">{i * scale.step}</text>
  }
  for age in ages {
    <text class="age" x={scale.x(age)} y={bottom + 16.0} text-anchor="middle">{age}</text>
  }
  <text x={right + 8.0} y={bottom + 32.0} text-anchor="end">"Age in days"</text>
}
