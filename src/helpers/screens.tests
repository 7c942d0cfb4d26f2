// Reading back what a screen or the spreadsheet says.
import test_tabs { BrowserTab, css }
import server/scenarios { TestClient }

pub const signed_notice =
  "This pour is signed, as C-001, so it can't change unless the lab chief reopens it."

// What a pour's page says is in the tank, held for required tests, held for early ones, and spare.
pub fn figures(tab: BrowserTab) -> Text { tab.texts(css(".stats dd")).join(" ") }

// Why the open dialog has been refused.
pub fn refusals(tab: BrowserTab) -> List<Text> {
  tab.texts(css("dialog :is(.form-error, .field-error)"))
}

// What the page says of each load whose test has been canceled.
pub fn broken_cube_notices(tab: BrowserTab) -> List<Text> {
  tab.texts(css(".broken-cube [role=alert]"))
}

// The early tests that a write-off's warning names.
pub fn withdrawal_warnings(tab: BrowserTab) -> List<Text> { tab.texts(css(".withdrawals li")) }

// Each row of a certificate's table of "tests" or "readings", with bars between its cells.
pub fn certificate_rows(tab: BrowserTab, table: Str) -> List<Text> {
  List.filled_by(tab.count(css(".{table} tbody tr")), at => {
    tab.texts(css(".{table} tbody tr:nth-child({at + 1}) td")).join(" | ")
  })
}

// The register's pours, in the order that it shows them.
pub fn marks(tab: BrowserTab) -> Text { tab.texts(css(".row-link")).join(" ") }

// One cell of each row of the spreadsheet, beginning with the heading.
fn column(client: TestClient, from_end: Int) -> List<Text> {
  lines = client.get("/results.csv").body.replace("\"", "").lines()
  lines.map(line => Text(line.split(',').list().reversed()[from_end]))
}

pub fn status_column(client: TestClient) -> List<Text> { column(client, from_end: 1) }

pub fn certificate_column(client: TestClient) -> List<Text> { column(client, from_end: 0) }
