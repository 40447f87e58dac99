// What all five files have in common: how they end, their line breaks, blank rows and columns.
import random
import server/scenarios { CommandResult, run_command, write_file }
import ../samples
import ../sheets { Sheet }
import ./fixtures {
  command, cut_off, port_at_noon, rate_outage, rate_ridge, rate_stations, refusal, ridge_flows,
  ridge_overload, ridge_spans, ridge_weather, with_any_case, with_ridge, with_samples,
  with_stations,
}

fn write_sheet(name: Str, sheet: Sheet) { write_file(name, sheet.text()) }

fn line_break(name: Str, line: Int) -> CommandResult {
  refusal("{name}:{line}: a cell has a line break")
}

const ridge_files: List<(Text, Text)> = [
  ("spans.csv", ridge_spans),
  ("weather.csv", ridge_weather),
  ("flows.csv", ridge_flows),
]

const ridge_ties = "Ridge,,Hill,1,0\nRidge,,Port,1,0\n"
const port_weather = port_at_noon + "Port,2027-07-01T13:00:00Z,32,1,90,950\n"

fn ridge_overload_by_port() -> CommandResult {
  stdout = """
    line,hour,rating_a,weakest_span,spans_missing_weather,planned_a,overloaded,station
    Ridge,2027-07-01T12:00:00Z,743,2-3,0,600,no,Port
    Ridge,2027-07-01T13:00:00Z,606,2-3,0,750,yes,Port

    """

  stderr = "line-ratings: stations out of service: 1 of 2\n" + ridge_overload().stderr
  CommandResult { exit_code: 1, stdout, stderr }
}

// Cuts a file at every byte that isn't just after a line break.
fn expect_cuts_refused(rate: Str, name: Str, whole: [u8]) {
  for size in reverse 0..whole.size {
    kept = whole[..size]
    if kept.ends_with("\n") { continue }
    write_file(name, kept)
    expect run_command(rate) == cut_off(name, kept.split('\n').count())
  }
}

test "a file may end with CR LF and a blank line" with scenarios {
  with_ridge(() => {
    for (name, contents) in ridge_files {
      write_sheet(name, Sheet.of(contents).with_last_row("").with_crlf())
    }

    expect run_command("{rate_ridge} --flows flows.csv") == ridge_overload()
  })
}

test "a file that's cut off in its last number is refused" with scenarios {
  (name, contents, lost_bytes, line, options) = each(
    ("flows.csv", ridge_flows, 2, 3, "--flows flows.csv"),
    ("weather.csv", ridge_weather, 3, 5, "--flows flows.csv"),
    ("spans.csv", ridge_spans, 1, 3, "--report spans"),
  )

  with_ridge(() => {
    write_file(name, contents[..contents.size - lost_bytes])
    expect run_command("{rate_ridge} {options}") == cut_off(name, line)
  })
}

test "a file that's cut off anywhere but just after a line break gives no rating" with scenarios {
  (name, contents) = each(ridge_files)
  whole = each(Sheet.of(contents).styles()).text()

  // The last rows of the weather and the flows are for an hour that isn't rated.
  rate = "{rate_ridge.replace("--hours 2", "--hours 1")} --flows flows.csv"
  with_ridge(() => {
    write_file(name, whole)
    expect run_command(rate).exit_code == 0
    expect_cuts_refused(rate, name, whole)
  })
}

test "with stations, files may be written in any style, but not cut off" with scenarios {
  (ties, rows) = ("Ridge,,Hill,0.5,10\n", "Hill,2027-07-01T12:00:00Z,20,4,90,900\n")
  (name, contents) = each(
    ("stations.csv", samples.stations_header + ties),
    ("weather.csv", samples.station_weather_header + rows),
  )
  whole = each(Sheet.of(contents).styles()).text()

  rate = "{rate_stations} --hours 1"
  with_stations(ridge_spans, ties, rows, () => {
    write_file(name, whole)
    expect run_command(rate).stdout.ends_with(",743,2-3,0,,,Hill\n")
    expect_cuts_refused(rate, name, whole)
  })
}

test "ditto marks can't hide a flow that's too high" with scenarios {
  with_ridge(() => {
    write_sheet("flows.csv", Sheet.of(ridge_flows).with_columns(["note"], ["\""]))
    expect run_command("{rate_ridge} --flows flows.csv") == line_break("flows.csv", 2)
  })
}

test "ditto marks can't hide a line's weakest span" with scenarios {
  spans = Sheet.of(ridge_spans).with_columns(["note"], ["\""])
  with_stations(spans.text(), ridge_ties, port_weather, () => {
    write_file("out.csv", "station\nHill\n")
    write_file("flows.csv", ridge_flows)
    expect run_command("{rate_outage} --hours 2 --flows flows.csv") == line_break("spans.csv", 2)
  })
}

test "a note of two lines is refused, even for an hour that isn't rated" with scenarios {
  with_ridge(() => {
    row = "Ridge,1-2,2027-07-02T12:00:00Z,30,2,90,900,\"from the\nolder run\"\n"
    write_file("weather.csv", Sheet.of(ridge_weather).with_columns(["note"], [""]).text() + row)
    expect run_command("{rate_ridge} --flows flows.csv") == line_break("weather.csv", 6)
  })
}

test "a CR in a row's last number is refused, however the lines end" with scenarios {
  var weather = Sheet.of(ridge_weather)
  weather.rows[3][6] = "9\r50"
  with_ridge(() => {
    write_sheet("weather.csv", each(weather, weather.with_crlf()))
    expect run_command("{rate_ridge} --flows flows.csv") == line_break("weather.csv", 4)
  })
}

test "a line break in any cell of any file is refused at its row" (seed: u32) with scenarios {
  with_any_case(seed, trial => {
    var rng = random.new(seed)
    for (name, contents) in trial.files {
      var sheet = Sheet.of(contents)
      if rng.below(2) == 0 { sheet.add_column(edit rng, "note") }
      line = sheet.add_line_break(edit rng)
      sheet.choose_encoding(edit rng)
      write_sheet(name, sheet)
      expect run_command(trial.rate) == line_break(name, line)
      write_file(name, contents)
    }
  })
}

test "blank rows of any width are skipped, above the header and below it" with scenarios {
  spans = Sheet.of(ridge_spans).with_row(1, ",,,,,,,,,,,").with_last_row("\t")
  weather = Sheet.of(ridge_weather).with_row(1, " ").with_row(3, ",,,,,,,,,").with_last_row(", ,")
  flows = Sheet.of(ridge_flows).with_row(1, ",,").with_row(3, ",").with_last_row(" ")

  with_ridge(() => {
    write_sheet("spans.csv", spans)
    write_sheet("weather.csv", weather)
    write_sheet("flows.csv", flows)
    expect run_command("{rate_ridge} --flows flows.csv") == ridge_overload()
  })
}

test "blank rows count in line numbers" with scenarios {
  with_ridge(() => {
    wrong = ridge_weather.trim_suffix("1,90,950\n") + "-999,90,950\n"
    write_sheet("weather.csv", Sheet.of(wrong).with_row(1, ",,").with_row(2, " ").with_row(4, ","))
    expect run_command("{rate_ridge} --flows flows.csv")
      == refusal("weather.csv:8: wind_m_s: must be from 0 to 150")
  })
}

test "a file that has only blank rows, or is cut off in one, is refused" with scenarios {
  (name, contents) = each(ridge_files)
  rate = "{rate_ridge} --flows flows.csv"
  with_ridge(() => {
    write_file(name, ",,\n \n")
    expect run_command(rate) == refusal("{name}:1: the header has no column named line")

    write_file(name, contents + each(" ", ",,"))
    expect run_command(rate) == cut_off(name, contents.lines().size + 1)
  })
}

test "a row with a comma or a quote in a cell isn't taken for a blank one" with scenarios {
  row = each("\",\"", "\"\"\"\"", ",\" , \"", " ,x")
  with_ridge(() => {
    write_file("flows.csv", "{ridge_flows}{row}\n")
    expect run_command("{rate_ridge} --flows flows.csv")
      == refusal("flows.csv:4: a row has a different number of cells than the header")
  })
}

test "a row as wide as the header is skipped if its named columns are blank" with scenarios {
  flows = Sheet.of(ridge_flows).with_columns([""], [""])
  with_ridge(() => {
    write_sheet("flows.csv", flows.with_last_row(",,,checked").with_last_row("\u{a0},,,"))
    expect run_command("{rate_ridge} --flows flows.csv") == ridge_overload()
  })
}

test "a no-break space isn't blank in a row of another width" with scenarios {
  with_ridge(() => {
    write_file("flows.csv", ridge_flows + "\u{a0}\n")
    expect run_command("{rate_ridge} --flows flows.csv")
      == refusal("flows.csv:4: a row has a different number of cells than the header")
  })
}

test "blank rows and unnamed columns are skipped in the files of stations too" with scenarios {
  weather = Sheet.of(samples.station_weather_header + port_weather).with_crlf()
  plain_ties = Sheet.of(samples.stations_header + ridge_ties)
  ties = each(plain_ties, plain_ties.with_columns([" ", " "], [" ", " "]))

  with_ridge(() => {
    write_sheet("weather.csv", weather.with_row(1, ",,,,,").with_row(2, "").with_row(4, " "))
    write_sheet("stations.csv", ties.with_row(1, ",,,,").with_last_row(" "))
    write_file("out.csv", " \nstation\n,,\nHill\n")
    expect run_command("{rate_outage} --hours 2 --flows flows.csv") == ridge_overload_by_port()
  })
}

test "blank rows and unnamed columns in any file change no answer" (seed: u32) with scenarios {
  with_any_case(seed, trial => {
    var rng = random.new(seed)
    for (name, contents) in trial.files {
      var sheet = Sheet.of(contents)
      if rng.below(3) > 0 { sheet.add_unnamed_columns(edit rng) }
      sheet.add_blank_rows(edit rng)
      sheet.choose_encoding(edit rng)
      write_sheet(name, sheet)
    }

    expect run_command(trial.rate) == trial.case.answer(:lines)
  })
}

test "columns whose names are blank are ignored" with scenarios {
  spans = samples.spans_header.replace("\n", ",note, ,\t\n")
    + "Ridge,1-2,0,75,{samples.drake},\"new wire, 2026\",a,b\n"
    + "Ridge,2-3,90,75,{samples.drake},\"\"\"\",,\n"

  with_ridge(() => {
    write_file("spans.csv", spans)
    write_sheet("weather.csv", Sheet.of(ridge_weather).with_columns([" ", "", " "], [" ", "", " "]))
    write_sheet("flows.csv", Sheet.of(ridge_flows).with_columns([" ", " "], [" ", " "]))
    expect run_command("{rate_ridge} --flows flows.csv") == ridge_overload()
  })
}

test "a column that's given twice is refused, even with spaces around its name" with scenarios {
  (name, contents, column) = each(
    ("spans.csv", samples.spans, "limit_c"),
    ("weather.csv", samples.forecast, "air_c"),
    ("flows.csv", samples.flows, "planned_a"),
  )
  space = each("", " ")

  with_samples(() => {
    write_sheet(name, Sheet.of(contents).with_columns([space + column], ["60"]))
    expect run_command("{command} --flows flows.csv")
      == refusal("{name}:1: two columns have the same name")
  })
}

test "a real name that's given twice is refused among unnamed columns" with scenarios {
  names: List<Text> = each([" ", "note", " ", "note "], [" ", "", " ", " line"])
  with_ridge(() => {
    write_sheet("flows.csv", Sheet.of(ridge_flows).with_columns(names, ["", "", "", ""]))
    expect run_command("{rate_ridge} --flows flows.csv")
      == refusal("flows.csv:1: two columns have the same name")
  })
}
