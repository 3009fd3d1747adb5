// How scenes fill in the page, and read back what it shows.
import csv
import test_tabs { BrowserTab, css }
import server/scenarios { TestClient }
import ./fixtures { contents_of }

pub fn fill_in_policy(tab: BrowserTab, number: Str) {
  tab.click("Submit a policy")
  tab.type("Insurer", "Granite")
  tab.type("Policy number", number)
  tab.type("Type", "General liability")
  tab.type("First day", "2027-01-01")
  tab.type("Last day", "2027-12-31")
  tab.type("Coverage limit", "$1,000,000")
}

pub fn rows_in(tab: BrowserTab, table: Str, width: Int) -> List<Text> {
  tab.texts(css("{table} tbody tr > *"))
    .filter(cell => not cell.is_empty())
    .chunks(width)
    .map(cells => cells.join(" | "))
}

pub fn download(tab: BrowserTab) -> List<Text> {
  tab.click("Download as CSV")
  csv.rows((tab.downloads().last() else never).text(), ',').map(cells => cells.join("|"))
}

// The names of the current certificate, and then of the earlier ones. Each has to download whole.
pub fn files_offered(client: TestClient, id: Str) -> (List<Text>, List<Text>) {
  tab = client.open_tab("/policies/{id}")
  (current, earlier) = (tab.texts(css(".drop-zone a")), tab.texts(css(".earlier-certificates a")))
  for name in current + earlier {
    download = client.get(tab.attribute(name, "href") else never)
    expect download.body == contents_of(name)
    expect download.header("content-disposition").contains("\"{name}\"")
  }

  expect tab.is_visible("Earlier certificates") == not earlier.is_empty()
  (current, earlier)
}
