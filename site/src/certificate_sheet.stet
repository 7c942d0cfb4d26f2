// What a certificate says, both before it's signed and after.
import fields
import locale
import extra/data_table { Column, Query }
import ../../share/words
import ../../src/certificate { CertifiedTest, Contents }
import ../../src/finding { Finding }

// `children` goes above the signature.
pub view CertificateSheet(contents: Contents, children: view()) {
  live about = contents.description
  live results = result_rows(contents)

  <dl class="facts">
    <div><dt>"Pour"</dt><dd>{words.pour_mark(contents.pour)}</dd></div>
    <div><dt>"Part of the viaduct"</dt><dd>{@about.element}</dd></div>
    <div>
      <dt>"Delivery ticket"</dt>
      <dd>
        {if @about.ticket.is_blank() { "None" } else { @about.ticket }}
      </dd>
    </div>
    <div><dt>"Mix"</dt><dd>{contents.mix_name}</dd></div>
    <div><dt>"Cast"</dt><dd>{locale.date(contents.cast_on)}</dd></div>
    <div><dt>"Cube size"</dt><dd>"{contents.cube_size.side_mm} mm"</dd></div>
  </dl>
  <div class="tests"><h2>"Tests"</h2><TestTable rows={test_rows(contents)}/></div>
  <div class="readings">
    <h2>"Results"</h2>
    if @results.is_empty() { <p>"No cube was crushed."</p> } else { <ResultTable rows={@results}/> }
  </div>
  if contents.cubes.any(cube => cube is :written_off(_)) {
    <div class="losses">
      <h2>"Written off"</h2>
      <ul>
        for position, cube in contents.cubes key position {
          :written_off(reason) = cube else continue
          <li>"Cube {position + 1}: {reason}"</li>
        }
      </ul>
    </div>
  }
  <div class="conclusion">
    <h2>"Finding: " <span class={tone(contents.finding)}>{contents.finding.title}</span></h2>
    children()
    <p class="muted">"This certificate isn't a conformity assessment to any code."</p>
  </div>
}

pub table tone(finding: Finding) -> Literal {
  :passed       => "success"
  :failed       => "danger"
  :inconclusive => "warning"
}

// `cubes` has the numbers of its cubes, since two tests may have one name.
data TestRow { index: Int, test: Text, cubes: Text, target: Text, mean: Text, status: Text }

TestRow is fields.Fields

// In order of age.
fn test_rows(contents: Contents) -> List<TestRow> {
  numbers = List.filled_by(contents.cubes.size, position => position + 1)
  rows = List.filled_by(contents.tests.size, index => {
    test = contents.tests[index]
    crushed = numbers.filter(cube => contents.cubes[cube - 1] is :crushed(it) and it.test == index)
    TestRow {
      index,
      test: words.test_name(test.age, test.is_early),
      cubes: if crushed.is_empty() { "None" } else { crushed.map(cube => "{cube}").join(", ") },
      target: test.target.map(target => "{target} MPa") else "None",
      mean: test.outcome.map(outcome => "{outcome.mean} MPa") else "None",
      status: status_of(test),
    }
  })

  rows.sorted_by(row => contents.tests[row.index].age)
}

fn status_of(test: CertifiedTest) -> Text {
  if test.cancel_reason is some(reason) { return "Canceled: {reason}" }
  outcome = test.outcome else panic("no test is waiting on a certificate")
  scatter = if outcome.is_scattered { ", scattered by more than 15% of the mean" } else { "" }
  "{outcome.verdict.title}{scatter}"
}

view TestTable(rows: List<TestRow>) {
  live columns = [
    column("test", "Test"),
    data_table.column("cubes", "Cube numbers", sortable: false, cell_class: "wrap"),
    column("target", "Target", numeric: true),
    column("mean", "Mean", numeric: true),
    data_table.column("status", "Status", sortable: false, cell_class: "wrap"),
  ]

  live table = data_table.table(rows, row => "{row.index}", @columns, one_page(rows.size))

  <data_table.Table table={@table} label="Tests"/>
}

data ResultRow {
  cube: Text,
  test: Text,
  day: Text,
  age: Text,
  load: Text,
  strength: Text,
  entered_by: Text,
  corrected: Text,
}

ResultRow is fields.Fields

fn result_rows(contents: Contents) -> List<ResultRow> {
  var rows = List<ResultRow>()
  for position, cube in contents.cubes {
    :crushed(result) = cube else continue
    test = contents.tests[result.test]
    rows.push(ResultRow {
      cube: "Cube {position + 1}",
      test: words.test_name(test.age, test.is_early),
      day: locale.date(result.day),
      age: words.days(result.age),
      load: "{result.load} kN",
      strength: "{result.strength} MPa",
      entered_by: result.entered_by,
      corrected: if result.is_corrected { "Yes" } else { "No" },
    })
  }

  rows
}

view ResultTable(rows: List<ResultRow>) {
  live columns = [
    column("cube", "Cube"),
    column("test", "Test"),
    column("day", "Crushed"),
    column("age", "Age", numeric: true),
    column("load", "Load", numeric: true),
    column("strength", "Strength", numeric: true),
    data_table.column("entered_by", "Entered by", sortable: false, cell_class: "wrap"),
    column("corrected", "Corrected"),
  ]

  live table = data_table.table(rows, row => row.cube, @columns, one_page(rows.size))

  <data_table.Table table={@table} label="Results"/>
}

// A certificate reads the same for everyone, so nobody sorts it.
fn column(field: Str, label: Str, numeric: Bool = false) -> Column {
  data_table.column(field, label, sortable: false, numeric: numeric)
}

// Every row has to be drawn, or it wouldn't be printed.
fn one_page(rows: Int) -> Query { Query { page_size: max(1, rows) } }
