// The breakdowns that tests send.
import json

// Returns a scene as JSON. `people` has names from `breakdown`, with spaces between them.
pub fn scene(number: Str, start: Str, location: Str, people: Str) -> Text {
  json.object()
    .put("number", number)
    .put("start", start)
    .put("location", location)
    .put("people", people.words().map(name => "{name}@example.com"))
    .finish()
}

// Returns a breakdown as JSON. Ann needs 90 minutes before a scene, Bo 15 and Cy none.
pub fn breakdown(scenes: [Text]) -> Text {
  """
    \{"time_zone":"Europe/Berlin","people":[
      \{"name":"Ann","email":"ann@example.com","makeup_minutes":60,"wardrobe_minutes":30},
      \{"name":"Bo","email":"bo@example.com","wardrobe_minutes":15},
      \{"name":"Cy","email":"cy@example.com"}
    ],"scenes":[{scenes.join(",")}]}
    """
}

// Ann and Cy start at the docks, and Bo joins Cy in the pub.
pub fn usual_day() -> Text {
  breakdown([
    scene("1", "2027-03-02T08:00", "Docks", "ann cy"),
    scene("2", "2027-03-02T11:00", "Pub", "bo cy"),
  ])
}

// Only Ann goes on to the second scene, so moving it changes no call. Here Bo has no lead time.
pub fn pub_then(location: Str, start: Str) -> Text {
  breakdown([
    scene("7", "2027-03-02T09:30", "Pub", "ann bo"),
    scene("8", "2027-03-02T{start}", location, "ann"),
  ]).replace(":15}", ":0}")
}
