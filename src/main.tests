// These tests run the real main on a simulated machine, as do those in end_to_end/, which has a
// file for each subject.
import server/scenarios { CommandResult, run_command, start_command, write_file }
import ./end_to_end/fixtures {
  command, cut_off, flows_header, port_at_noon, rate_outage, rate_ridge, rate_stations, refusal,
  report_header, ridge_flows, ridge_spans, valley_spans, weather_warning, with_any_case, with_ridge,
  with_samples, with_stations,
}
import ./samples

// Runs a scene on a machine that has the command, and no files.
pub fn with_command(scene: fn()) { scenarios.run(main, autostart: false, scene) }

test "each line is rated for each hour, and its weakest span moves with the wind" with scenarios {
  with_samples(() => {
    stdout = """
      line,hour,rating_a,weakest_span,spans_missing_weather,planned_a,overloaded
      North,2027-01-07T12:00:00Z,1369,2-3,0,,
      North,2027-01-07T13:00:00Z,1212,1-2,0,,
      South,2027-01-07T12:00:00Z,1159,1-2,1,,
      South,2027-01-07T13:00:00Z,473,1-2,1,,

      """

    expect run_command(command) == CommandResult { stdout, stderr: weather_warning }
  })
}

test "flows that are too high are marked, can be listed alone, and exit with 1" with scenarios {
  with_samples(() => {
    at_rating = "North,2027-01-07T12:00:00Z,1369,2-3,0,1369,no\n"
    reversed = "North,2027-01-07T13:00:00Z,1212,1-2,0,-1212.5,yes\n"
    unplanned = "South,2027-01-07T12:00:00Z,1159,1-2,1,,\n"
    flagged = "South,2027-01-07T13:00:00Z,473,1-2,1,600,yes\n"
    stderr = weather_warning
      + "line-ratings: ratings with no planned flow: 1 of 4\n"
      + "line-ratings: flows that are too high: 2 of 3\n"

    stdout = report_header + at_rating + reversed + unplanned + flagged
    expect run_command("{command} --flows flows.csv")
      == CommandResult { exit_code: 1, stdout, stderr }
    expect run_command("{command} --flows flows.csv --report overloads")
      == CommandResult { exit_code: 1, stdout: report_header + reversed + flagged, stderr }
    expect run_command("{command} --report overloads").stderr.contains("needs --flows")
  })
}

test "flows for hours that aren't rated are counted in a warning" with scenarios {
  with_samples(() => {
    result = run_command(command.replace("--hours 2", "--hours 1 --flows flows.csv"))
    expect result.exit_code == 0
    expect result.stderr.contains("flows not checked, as their hours weren't rated: 2\n")
  })
}

test "a mistake in a flow is refused with its line" with scenarios {
  (row, message) = each(
    ("West,2027-01-07T12:00:00Z,1", "there's no line named West"),
    ("North,2027-01-07T12:00:00Z,1", "this line already has a flow for this hour"),
    ("South,2027-01-07T12:00:00Z,NaN", "planned_a: must be a finite number"),
    ("South,2027-01-07T12:00:00Z,1e999", "planned_a: must be a number"),
    ("South,2027-01-07T12:00:00Z,", "planned_a: is empty, but must be a number"),
  )

  with_samples(() => {
    write_file("flows.csv", "{samples.flows}{row}\n")
    expect run_command("{command} --flows flows.csv") == refusal("flows.csv:5: {message}")
  })
}

test "each span's rating can be listed, with the weather that it lacks" with scenarios {
  with_samples(() => {
    stdout = """
      line,hour,span,rating_a,missing
      North,2027-01-07T12:00:00Z,1-2,2010.472,
      North,2027-01-07T12:00:00Z,2-3,1369.167,
      North,2027-01-07T13:00:00Z,1-2,1212.527,
      North,2027-01-07T13:00:00Z,2-3,1728.195,
      South,2027-01-07T12:00:00Z,1-2,1159.556,wind_m_s
      South,2027-01-07T13:00:00Z,1-2,473.349,air_c wind_m_s wind_from_deg sun_w_m2

      """

    expect run_command("{command} --report spans")
      == CommandResult { stdout, stderr: weather_warning }
  })
}

test "bad input is refused, and no ratings are printed" with scenarios {
  with_samples(() => {
    expect run_command(command.replace("weather.csv", "x")) == refusal("x: no such file or folder")
    expect run_command(command.replace("2027-01-07T12", "9999-12-31T23"))
      == refusal("--hours runs past the year 9999")

    expect run_command(command.replace("--hours 2", "--hours {Int.max_value()}"))
      == refusal("--hours runs past the year 9999")
    expect run_command(command.replace("--hours 2", "--hours 0")).exit_code == 2

    write_file("weather.csv", samples.forecast + "South,1-2,2027-01-07T13:00:00Z,-999,4,0,0\n")
    expect run_command(command) == refusal("weather.csv:7: air_c: must be from -100 to 70")
  })
}

test "a reader that goes away ends the tool with 141" with scenarios {
  with_samples(() => {
    process = start_command(command)
    process.close_output()
    expect process.wait_for_exit(1m) == 141
  })
}

test "the whole report matches a plain model's" (seed: u32) with scenarios {
  with_any_case(seed, trial => {
    expected = trial.expected()
    expect run_command(trial.rate) == expected
    expect run_command("{trial.rate} --report overloads")
      == CommandResult { ..expected, stdout: trial.case.overloads }

    // The report of spans shows no flows, but they're still checked.
    expect run_command("{trial.rate} --report spans")
      == CommandResult { ..expected, stdout: trial.case.span_report }
  })
}

test "a weather file may have just a header" with scenarios {
  with_ridge(() => {
    write_file("weather.csv", samples.weather_header)
    stdout = report_header + "Ridge,2027-07-01T12:00:00Z,544,1-2,2,,\n"
    stderr = "line-ratings: ratings with missing weather: 1 of 1\n"
    expect run_command(rate_ridge.replace("--hours 2", "--hours 1"))
      == CommandResult { stdout, stderr }
  })
}

test "ratings that have no flow to check are counted in a warning" with scenarios {
  with_ridge(() => {
    rows = "Ridge,2027-07-01T11:00:00Z,5000\nRidge,2027-07-01T12:00:00Z,600\n"
    write_file("flows.csv", flows_header + rows)
    stderr = "line-ratings: flows not checked, as their hours weren't rated: 1\n"
      + "line-ratings: ratings with no planned flow: 1 of 2\n"
    expect run_command("{rate_ridge} --flows flows.csv --report overloads")
      == CommandResult { stdout: report_header, stderr }
  })
}

test "a run that would check no flow is refused" with scenarios {
  (flows, day) = each((ridge_flows, "2027-07-02"), (flows_header, "2027-07-01"))
  rate = "{rate_ridge.replace("2027-07-01", day)} --flows flows.csv"
  with_ridge(() => {
    write_file("flows.csv", flows)
    hours = "from {day}T12:00:00Z to {day}T13:00:00Z"
    expect run_command("{rate} --report {each(Report.all).name}")
      == refusal("flows.csv: there's no flow for any hour that's being rated, {hours}")
  })
}

test "a mistake in a row is named even if no flow is for a rated hour" with scenarios {
  with_ridge(() => {
    write_file("flows.csv", flows_header + "West,2027-07-02T12:00:00Z,600\n")
    expect run_command("{rate_ridge} --flows flows.csv")
      == refusal("flows.csv:2: there's no line named West")
  })
}

test "one flow is enough, for any line and hour, even if it's 0" with scenarios {
  with_samples(() => {
    row = "{each("North", "South")},2027-01-07T{each(12, 13)}:00:00Z,0\n"
    write_file("flows.csv", flows_header + row)
    result = run_command("{command} --flows flows.csv")
    expect result.exit_code == 0
    expect result.stderr == weather_warning + "line-ratings: ratings with no planned flow: 3 of 4\n"
  })
}

const shared_hill = "Ridge,,Hill,1,0\nRidge,,Port,1,0\nValley,,Hill,1,0\nValley,,Farm,0.8,1\n"
const others_at_noon = port_at_noon + "Farm,2027-07-01T12:00:00Z,31,2,90,900\n"

fn with_hill_out(ties: Str, forecast: Str, scene: fn()) {
  with_stations(ridge_spans + valley_spans, ties, forecast, () => {
    write_file("out.csv", "station\nHill\n")
    scene()
  })
}

test "when a station is out of service, spans are rated from their others" with scenarios {
  rows = others_at_noon
    + "Port,2027-07-01T13:00:00Z,32,1,90,950\n"
    + "Farm,2027-07-01T13:00:00Z,30,3,60,800\n"

  with_hill_out(shared_hill, rows, () => {
    flows = "Ridge,2027-07-01T12:00:00Z,700\n"
      + "Ridge,2027-07-01T13:00:00Z,700\n"
      + "Valley,2027-07-01T12:00:00Z,-600\n"
      + "Valley,2027-07-01T13:00:00Z,600\n"
    write_file("flows.csv", flows_header + flows)
    stdout = """
      line,hour,rating_a,weakest_span,spans_missing_weather,planned_a,overloaded,station
      Ridge,2027-07-01T12:00:00Z,743,2-3,0,700,no,Port
      Ridge,2027-07-01T13:00:00Z,606,2-3,0,700,yes,Port
      Valley,2027-07-01T12:00:00Z,679,1-2,0,-600,no,Farm
      Valley,2027-07-01T13:00:00Z,842,1-2,0,600,no,Farm

      """

    stderr = "line-ratings: stations out of service: 1 of 3\n"
      + "line-ratings: flows that are too high: 1 of 4\n"
    expect run_command("{rate_outage} --hours 2 --flows flows.csv")
      == CommandResult { exit_code: 1, stdout, stderr }
  })
}

test "a listed station's rows are skipped, even if they're repeated or too hot" with scenarios {
  rows = "Hill,2027-07-01T12:00:00Z,70,0,0,\n".repeat(each(0, 1, 2))
    + port_at_noon
    + "Farm,2027-07-01T12:00:00Z,,2,90,900\n"

  with_hill_out(shared_hill + "Valley,2-3,Hill,0.2,5\n", rows, () => {
    write_file("out.csv", "reason,station\nstuck sensor, Hill \n")
    stdout = """
      line,hour,span,rating_a,missing,station
      Ridge,2027-07-01T12:00:00Z,1-2,1156.345,,Port
      Ridge,2027-07-01T12:00:00Z,2-3,743.325,,Port
      Valley,2027-07-01T12:00:00Z,1-2,649.757,air_c,Farm
      Valley,2027-07-01T12:00:00Z,2-3,705.740,air_c,Farm

      """

    stderr = "line-ratings: stations out of service: 1 of 3\n"
      + "line-ratings: ratings with missing weather: 1 of 2\n"
    expect run_command("{rate_outage} --hours 1 --report spans") == CommandResult { stdout, stderr }
  })
}

test "a listed station is in neither number of the stations with no weather" with scenarios {
  with_hill_out(shared_hill, port_at_noon, () => {
    stdout = """
      line,hour,rating_a,weakest_span,spans_missing_weather,planned_a,overloaded,station
      Ridge,2027-07-01T12:00:00Z,743,2-3,0,,,Port
      Valley,2027-07-01T12:00:00Z,341,1-2,2,,,Farm

      """

    stderr = "line-ratings: stations with no weather: 1 of 2\n"
      + "line-ratings: stations out of service: 1 of 3\n"
      + "line-ratings: ratings with missing weather: 1 of 2\n"
    expect run_command("{rate_outage} --hours 1") == CommandResult { stdout, stderr }
  })
}

test "a list with just a header changes nothing" with scenarios {
  with_hill_out(shared_hill, others_at_noon, () => {
    write_file("out.csv", "station\n")
    stdout = """
      line,hour,rating_a,weakest_span,spans_missing_weather,planned_a,overloaded,station
      Ridge,2027-07-01T12:00:00Z,544,1-2,2,,,Hill
      Valley,2027-07-01T12:00:00Z,341,1-2,2,,,Hill

      """

    stderr = "line-ratings: stations with no weather: 1 of 3\n"
      + "line-ratings: ratings with missing weather: 2 of 2\n"
    expect run_command("{each(rate_outage, rate_stations)} --hours 1")
      == CommandResult { stdout, stderr }
  })
}

test "a span whose stations are all listed is flagged, and has no station's name" with scenarios {
  ties = "Ridge,,Hill,0.5,2\nRidge,2-3,Port,1,0\nValley,,Farm,0.8,1\n"
  with_hill_out(ties, others_at_noon + "Hill,2027-07-01T12:00:00Z,0,20,90,0\n", () => {
    lines = """
      line,hour,rating_a,weakest_span,spans_missing_weather,planned_a,overloaded,station
      Ridge,2027-07-01T12:00:00Z,544,1-2,1,,,
      Valley,2027-07-01T12:00:00Z,679,1-2,0,,,Farm

      """

    stderr = "line-ratings: stations out of service: 1 of 3\n"
      + "line-ratings: ratings with missing weather: 1 of 2\n"
    expect run_command("{rate_outage} --hours 1") == CommandResult { stdout: lines, stderr }
    expect run_command("{rate_outage} --hours 1 --report spans").stdout.lines()[1..3] == [
      "Ridge,2027-07-01T12:00:00Z,1-2,544.936,air_c wind_m_s wind_from_deg sun_w_m2,",
      "Ridge,2027-07-01T12:00:00Z,2-3,743.325,,Port",
    ]
  })
}

test "with every station out of service, flows are still checked" with scenarios {
  with_hill_out(shared_hill, others_at_noon, () => {
    write_file("out.csv", "station\nFarm\nHill\nPort\n")
    flows = "Ridge,2027-07-01T12:00:00Z,544\nValley,2027-07-01T12:00:00Z,342\n"
    write_file("flows.csv", flows_header + flows)
    stdout = """
      line,hour,rating_a,weakest_span,spans_missing_weather,planned_a,overloaded,station
      Valley,2027-07-01T12:00:00Z,341,1-2,2,342,yes,

      """

    stderr = "line-ratings: stations out of service: 3 of 3\n"
      + "line-ratings: ratings with missing weather: 2 of 2\n"
      + "line-ratings: flows that are too high: 1 of 2\n"
    expect run_command("{rate_outage} --hours 1 --flows flows.csv --report overloads")
      == CommandResult { exit_code: 1, stdout, stderr }
  })
}

test "a list is refused if it has an unknown or repeated name, or is cut off" with scenarios {
  (row, expected) = each(
    ("Summit\n", refusal("out.csv:3: the stations file has no station named Summit")),
    ("Hill\n", refusal("out.csv:3: this station is already listed")),
    ("Port", cut_off("out.csv", 3)),
  )

  with_hill_out(shared_hill, others_at_noon + "Summit,2027-07-01T12:00:00Z,20,9,90,900\n", () => {
    write_file("out.csv", "station\nHill\n{row}")
    expect run_command("{rate_outage} --hours 1") == expected
  })
}

test "a listed station's weather and ties still have to be valid" with scenarios {
  with_hill_out(shared_hill, others_at_noon + "Hill,2027-07-01T12:00:00Z,-999,2,90,900\n", () => {
    rate = "{rate_outage} --hours 1"
    expect run_command(rate) == refusal("weather.csv:4: air_c: must be from -100 to 70")

    write_file("stations.csv", samples.stations_header + shared_hill + "Ridge,,Hill,1,0\n")
    expect run_command(rate)
      == refusal("stations.csv:6: there's already a row with this line, span and station")

    write_file("stations.csv", samples.stations_header + "Ridge,,Hill,1,0\n")
    expect run_command(rate) == refusal("stations.csv: span 1-2 of line Valley has no station")
  })
}
