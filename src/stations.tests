import ./mistakes { BadRow }
import ./samples { stations_header }

// Returns each span's ties as text. The spans are North's two, and then South's.
fn read_ties(text: Str) -> List<Text> {
  stations = Stations.read(stations_header + text, Grid.read(samples.spans))
  names = stations.by_name.keys()
  stations.ties_by_span.map(ties => {
    ties.map(tie => "{names[tie.station]} {tie.wind_share} {tie.air_offset}").join(", ")
  })
}

test "an empty span ties every span of its line, and no other line's" {
  expect read_ties(
    "North,{each("", " ", "\"\"")},Hill,1,0\nSouth,1-2, Hill ,0,-20\nNorth,2-3,Farm,0.5,20\n"
  ) == ["Hill 1 0", "Hill 1 0, Farm 0.5 20", "Hill 0 -20"]
}

test "a span's own row replaces its line's in either order, and keeps its own place" {
  (own, others) = ("North,2-3,Hill,0.5,2\n", "North,,Farm,1,0\nNorth,,Hill,1,0\nNorth,,Port,1,0\n")
  south = "South,,Hill,1,0\n"
  expect read_ties(south + own + others)
    == ["Farm 1 0, Hill 1 0, Port 1 0", "Hill 0.5 2, Farm 1 0, Port 1 0", "Hill 1 0"]
  expect read_ties(south + others + own)
    == ["Farm 1 0, Hill 1 0, Port 1 0", "Farm 1 0, Port 1 0, Hill 0.5 2", "Hill 1 0"]
}

test "a mistake in a row is refused with its line, even if a span has no station" {
  (row, message) = each(
    ("West,,Hill,1,0", "there's no line named West"),
    ("West,1-2,Hill,1,0", "there's no line named West"),
    ("South,2-3,Hill,1,0", "line South has no span named 2-3"),
    (",1-2,Farm,1,0", "line: can't be blank"),
    ("North,, ,1,0", "station: can't be blank"),
    ("North,,Farm,,0", "wind_share: is empty, but must be a number"),
    ("North,,Farm,1,", "air_offset_c: is empty, but must be a number"),
    ("North,,Farm,1.01,0", "wind_share: must be from 0 to 1"),
    ("North,,Farm,-0.1,0", "wind_share: must be from 0 to 1"),
    ("North,,Farm,1,20.1", "air_offset_c: must be from -20 to 20"),
    ("North,,Farm,1,-20.1", "air_offset_c: must be from -20 to 20"),
    ("North,,Farm,1,NaN", "air_offset_c: must be from -20 to 20"),
    ("North, ,Hill,1,0", "there's already a row with this line, span and station"),
    ("North,1-2,Hill,0.8,0", "there's already a row with this line, span and station"),
  )

  expect read_ties("North,,Hill,1,0\nNorth,1-2,Hill,0.5,0\n{row}\n") fails BadRow(bad)
    and bad == BadRow { line: 4, message }
}

test "every column is needed, even the one that may be empty" {
  column = each("line", "span", "station", "wind_share", "air_offset_c")
  file = stations_header.replace(column, "other") + "North,,Hill,1,0\nSouth,,Hill,1,0\n"
  expect Stations.read(file, Grid.read(samples.spans)) fails BadRow(bad)
    and bad == BadRow { line: 1, message: "the header has no column named {column}" }
}

test "the first span with no station is named" {
  (text, names) = each(
    ("", "1-2 of line North"),
    ("North,1-2,Hill,1,0\n", "2-3 of line North"),
    ("North,,Hill,1,0\n", "1-2 of line South"),
  )

  expect read_ties(text) fails Refusal(refusal) and refusal.message == "span {names} has no station"
}

test "a span with no station is named as it was given, without CSV's quotes" {
  grid = Grid.read(samples.spans_header + "\"Hill, upper\",\"6\"\" é\",0,75,{samples.drake}\n")
  expect Stations.read(stations_header, grid) fails Refusal(refusal)
    and refusal.message == "span 6\" é of line Hill, upper has no station"
}

test "a span whose name means nothing to some programs isn't taken for its whole line" {
  name = each("null", "none", "NA", "0")
  grid = Grid.read(samples.spans.replace("2-3", name))
  expect Stations.read(stations_header + "North,{name},Hill,1,0\n", grid) fails Refusal(refusal)
    and refusal.message == "span 1-2 of line North has no station"
}

fn listed_in(file: Str) -> Set<Size> {
  ties = stations_header + "North,,Hill,1,0\nSouth,,Farm,1,0\nSouth,,\"Port, old\",1,0\n"
  Stations.read(ties, Grid.read(samples.spans)).read_listed(file)
}

test "stations are listed by name, and a header or a blank row lists none" {
  expect listed_in("station\n{each("", "\n", " \n", "\"\"\n")}").is_empty()
  expect listed_in("reason,station\nice,\"Port, old\"\n,\n, Hill \n") == Set.of([0, 2])
}

test "a mistake in the list is refused with its line" {
  (file, line, message) = each(
    ("station,reason\nHill,ice\n ,ice\n", 3, "station: can't be blank"),
    ("station\nHill\n\nFarm\n Hill\n", 5, "this station is already listed"),
    ("station\nhill\n", 2, "the stations file has no station named hill"),
    ("Hill\n", 1, "the header has no column named station"),
    ("station,station\nHill,Farm\n", 1, "two columns have the same name"),
  )

  expect listed_in(file) fails BadRow(bad) and bad == BadRow { line, message }
}
