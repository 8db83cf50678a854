// Reads the sheets and the preview.
import csv
import server/scenarios { TestClient }
import ./clients { preview_path, sheet_path }

// Returns each row of the sheet as its name and its mark.
pub fn marks(client: TestClient) -> List<Text> {
  csv.rows(client.get(sheet_path).body, ',')[1..].map(row => "{row[2]}: {row[9]}")
}

pub fn day_changed(client: TestClient) -> Text { client.get(preview_path).json_at("day_changed") }

// Returns each person in the preview as their name and whether they'd be mailed.
pub fn forecasts(client: TestClient) -> List<Text> {
  shown = client.get(preview_path)
  List.filled_by(Size(shown.int_at("people.size")), i => {
    "{shown.text_at("people.{i}.name")}: {shown.text_at("people.{i}.mail")}"
  })
}
