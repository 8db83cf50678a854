// Reads the sheets and the preview.
import csv
import server/scenarios { TestClient }
import ./clients { preview_path, sheet_path }

// Returns each row of a sheet, as its cells under these headings.
pub fn cells_under(sheet: Str, headings: [Str], separator: Str = "|") -> List<Text> {
  rows = csv.rows(sheet, ',')
  columns = headings.map(heading => rows[0].find(heading) else panic("a sheet has that heading"))
  rows[1..].map(row => columns.map(column => copy row[column]).join(separator))
}

// Does the same for the sheet of the day or the draft at `path`.
pub fn sheet_cells(client: TestClient, path: Str, headings: [Str]) -> List<Text> {
  cells_under(client.get("{path}/sheet.csv").body, headings)
}

// Returns each row of the day's sheet as its name and its mark.
pub fn marks(client: TestClient) -> List<Text> {
  cells_under(client.get(sheet_path).body, ["Name", "Mail"], separator: ": ")
}

// Returns whether every mail for the day has been accepted, has failed or wasn't confirmed.
pub fn has_mail_settled(client: TestClient) -> Bool {
  not marks(client).any(mark => mark.ends_with("still trying"))
}

// On the usual day, his row is the last of three.
pub fn bos_mark(dee: TestClient) -> Text { marks(dee)[2].trim_prefix("Bo: ") }

pub fn day_changed(client: TestClient) -> Text { client.get(preview_path).json_at("day_changed") }

// Returns each person in the preview as their name and whether they'd be mailed.
pub fn forecasts(client: TestClient) -> List<Text> {
  shown = client.get(preview_path)
  List.filled_by(Size(shown.int_at("people.size")), i => {
    "{shown.text_at("people.{i}.name")}: {shown.text_at("people.{i}.mail")}"
  })
}
