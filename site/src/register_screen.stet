// The whole register, to search, sort and filter.
import icons { Icon }
import locale
import extra/data_table { DataTable, FilterOption, Query }
import ../../share/words
import ../../src/finding { Finding }
import ../../src/register { Line, Standing }
import ./certificate_sheet
import ./shell { Shell }

view RegisterScreen(
  edit search: Text = "",
  edit filter: Text = "",
  edit sort: Text = "",
  edit page: Int = 1,
  edit page_size: Int = 25,
) at "/register" in Shell {
  live found = await Server.register.lines(Query {
    search: @search,
    filter: @filter,
    sort: @sort,
    page: @page,
    page_size: @page_size,
  })

  live query = Query {
    search: @search,
    filter: @filter,
    sort: @sort,
    page: @page,
    page_size: @page_size,
  }

  live shown_columns = columns()
  live table = data_table.table(
    @found.rows,
    line => "{line.number}",
    @shown_columns,
    @query,
    default_sort: "-number",
    server_total: @found.total,
    is_loading: @found.query != @query,
    on.query: (@search, @filter, @sort, @page, @page_size) = value.parts(),
  )

  <title>"Register"</title>
  <header>
    <hgroup>
      <h1>"Register"</h1><p>"Every pour on the viaduct, with its latest strength."</p>
    </hgroup>
    <a class="button" href="/results.csv" download>
      <Icon name={icons.download}/>"Download all results"
    </a>
  </header>
  <DataTable table={@table} label="Pours" empty="No pours have been registered yet.">
    view cell(line, field) {
      match field {
        "number" => <a class="row-link mark" href="/pours/{line.number}">
          {words.pour_mark(line.number)}
        </a>
        "cast_on" => "{locale.date(line.cast_on)}"
        "strength" => <LatestStrength line={line}/>
        "standing" => <span class="badge {tone(line.standing)}">{line.standing.title}</span>
        "certificate" => <SignOff line={line}/>
        else => "{@table.cell_text(line, field)}"
      }
    }
  </DataTable>
}

fn columns() -> List<data_table.Column> {
  standings = Standing.all.map(it => FilterOption { value: it.name, label: it.title })
  stages = Finding.all.map(it => FilterOption { value: it.name, label: it.title })
    + [FilterOption { value: "ready", label: "Ready to sign" }]
  [
    data_table.column("number", "Pour"),
    data_table.column("element", "Part of the viaduct", cell_class: "wrap"),
    data_table.column("mix_name", "Mix"),
    data_table.column("cast_on", "Cast"),
    data_table.column("spare", "Spare"),
    data_table.column("strength", "Latest mean"),
    data_table.column("standing", "Standing", options: standings),
    data_table.column("certificate", "Certificate", options: stages),
  ]
}

view LatestStrength(line: Line) {
  if line.strength is some(mean) and line.strength_age is some(age) {
    "{mean} MPa " <small class="muted">"at {words.days(age)}"</small>
  } else {
    <span class="muted">"None yet"</span>
  }
}

view SignOff(line: Line) {
  if line.in_force is some(number) and line.finding is some(found) {
    "{words.certificate_mark(number)} "
    <span class={certificate_sheet.tone(found)}>{found.title}</span>
  } else if line.is_ready_to_sign {
    <span class="primary">"Ready to sign"</span>
  }
}

table tone(standing: Standing) -> Literal {
  :below_target or :short     => "danger"
  :reached_late or :cut_short => "warning"
  :testing                    => "primary"
  :complete                   => "success"
  :void                       => "muted"
}
