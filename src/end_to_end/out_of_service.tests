// Runs with --out-of-service.
import server/scenarios { CommandResult, run_command, write_file }
import ../samples
import ./fixtures {
  cut_off, port_at_noon, rate_outage, rate_stations, refusal, ridge_spans, valley_spans,
  with_stations,
}

const shared_hill = "Ridge,,Hill,1,0\nRidge,,Port,1,0\nValley,,Hill,1,0\nValley,,Farm,0.8,1\n"
const others_at_noon = port_at_noon + "Farm,2027-07-01T12:00:00Z,31,2,90,900\n"

fn with_hill_out(ties: Str, forecast: Str, scene: fn()) {
  with_stations(ridge_spans + valley_spans, ties, forecast, () => {
    write_file("out.csv", "station\nHill\n")
    scene()
  })
}

test "when a station is out of service, spans are rated from their others" with scenarios {
  rows = others_at_noon
    + "Port,2027-07-01T13:00:00Z,32,1,90,950\n"
    + "Farm,2027-07-01T13:00:00Z,30,3,60,800\n"

  with_hill_out(shared_hill, rows, () => {
    flows = "Ridge,2027-07-01T12:00:00Z,700\n"
      + "Ridge,2027-07-01T13:00:00Z,700\n"
      + "Valley,2027-07-01T12:00:00Z,-600\n"
      + "Valley,2027-07-01T13:00:00Z,600\n"
    write_file("flows.csv", samples.flows_header + flows)
    stdout = """
      line,hour,rating_a,weakest_span,spans_missing_weather,planned_a,overloaded,station
      Ridge,2027-07-01T12:00:00Z,743,2-3,0,700,no,Port
      Ridge,2027-07-01T13:00:00Z,606,2-3,0,700,yes,Port
      Valley,2027-07-01T12:00:00Z,679,1-2,0,-600,no,Farm
      Valley,2027-07-01T13:00:00Z,842,1-2,0,600,no,Farm

      """

    stderr = "line-ratings: stations out of service: 1 of 3\n"
      + "line-ratings: flows that are too high: 1 of 4\n"
    expect run_command("{rate_outage} --hours 2 --flows flows.csv")
      == CommandResult { exit_code: 1, stdout, stderr }
  })
}

test "a listed station's rows are skipped, even if they're repeated or too hot" with scenarios {
  rows = "Hill,2027-07-01T12:00:00Z,70,0,0,\n".repeat(each(0, 1, 2))
    + port_at_noon
    + "Farm,2027-07-01T12:00:00Z,,2,90,900\n"

  with_hill_out(shared_hill + "Valley,2-3,Hill,0.2,5\n", rows, () => {
    write_file("out.csv", "reason,station\nstuck sensor, Hill \n")
    stdout = """
      line,hour,span,rating_a,missing,station
      Ridge,2027-07-01T12:00:00Z,1-2,1156.345,,Port
      Ridge,2027-07-01T12:00:00Z,2-3,743.325,,Port
      Valley,2027-07-01T12:00:00Z,1-2,649.757,air_c,Farm
      Valley,2027-07-01T12:00:00Z,2-3,705.740,air_c,Farm

      """

    stderr = "line-ratings: stations out of service: 1 of 3\n"
      + "line-ratings: ratings with missing weather: 1 of 2\n"
    expect run_command("{rate_outage} --hours 1 --report spans") == CommandResult { stdout, stderr }
  })
}

test "a listed station is in neither number of the stations with no weather" with scenarios {
  with_hill_out(shared_hill, port_at_noon, () => {
    stdout = """
      line,hour,rating_a,weakest_span,spans_missing_weather,planned_a,overloaded,station
      Ridge,2027-07-01T12:00:00Z,743,2-3,0,,,Port
      Valley,2027-07-01T12:00:00Z,341,1-2,2,,,Farm

      """

    stderr = "line-ratings: stations with no weather: 1 of 2\n"
      + "line-ratings: stations out of service: 1 of 3\n"
      + "line-ratings: ratings with missing weather: 1 of 2\n"
    expect run_command("{rate_outage} --hours 1") == CommandResult { stdout, stderr }
  })
}

test "a list with just a header changes nothing" with scenarios {
  with_hill_out(shared_hill, others_at_noon, () => {
    write_file("out.csv", "station\n")
    stdout = """
      line,hour,rating_a,weakest_span,spans_missing_weather,planned_a,overloaded,station
      Ridge,2027-07-01T12:00:00Z,544,1-2,2,,,Hill
      Valley,2027-07-01T12:00:00Z,341,1-2,2,,,Hill

      """

    stderr = "line-ratings: stations with no weather: 1 of 3\n"
      + "line-ratings: ratings with missing weather: 2 of 2\n"
    expect run_command("{each(rate_outage, rate_stations)} --hours 1")
      == CommandResult { stdout, stderr }
  })
}

test "a span whose stations are all listed is flagged, and has no station's name" with scenarios {
  ties = "Ridge,,Hill,0.5,2\nRidge,2-3,Port,1,0\nValley,,Farm,0.8,1\n"
  with_hill_out(ties, others_at_noon + "Hill,2027-07-01T12:00:00Z,0,20,90,0\n", () => {
    lines = """
      line,hour,rating_a,weakest_span,spans_missing_weather,planned_a,overloaded,station
      Ridge,2027-07-01T12:00:00Z,544,1-2,1,,,
      Valley,2027-07-01T12:00:00Z,679,1-2,0,,,Farm

      """

    stderr = "line-ratings: stations out of service: 1 of 3\n"
      + "line-ratings: ratings with missing weather: 1 of 2\n"
    expect run_command("{rate_outage} --hours 1") == CommandResult { stdout: lines, stderr }
    expect run_command("{rate_outage} --hours 1 --report spans").stdout.lines()[1..3] == [
      "Ridge,2027-07-01T12:00:00Z,1-2,544.936,air_c wind_m_s wind_from_deg sun_w_m2,",
      "Ridge,2027-07-01T12:00:00Z,2-3,743.325,,Port",
    ]
  })
}

test "a span that has lost its only station can make its line's flow too high" with scenarios {
  rows = "Hill,2027-07-01T12:00:00Z,0,20,90,0\n" + port_at_noon
  with_hill_out("Ridge,,Hill,0.5,2\nRidge,2-3,Port,1,0\n", rows, () => {
    write_file("spans.csv", ridge_spans)
    write_file("flows.csv", samples.flows_header + "Ridge,2027-07-01T12:00:00Z,600\n")
    stdout = """
      line,hour,rating_a,weakest_span,spans_missing_weather,planned_a,overloaded,station
      Ridge,2027-07-01T12:00:00Z,544,1-2,1,600,yes,

      """

    stderr = "line-ratings: stations out of service: 1 of 2\n"
      + "line-ratings: ratings with missing weather: 1 of 1\n"
      + "line-ratings: flows that are too high: 1 of 1\n"
    expect run_command("{rate_outage} --hours 1 --flows flows.csv")
      == CommandResult { exit_code: 1, stdout, stderr }
  })
}

test "with every station out of service, flows are still checked" with scenarios {
  with_hill_out(shared_hill, others_at_noon, () => {
    write_file("out.csv", "station\nFarm\nHill\nPort\n")
    flows = "Ridge,2027-07-01T12:00:00Z,544\nValley,2027-07-01T12:00:00Z,342\n"
    write_file("flows.csv", samples.flows_header + flows)
    stdout = """
      line,hour,rating_a,weakest_span,spans_missing_weather,planned_a,overloaded,station
      Valley,2027-07-01T12:00:00Z,341,1-2,2,342,yes,

      """

    stderr = "line-ratings: stations out of service: 3 of 3\n"
      + "line-ratings: ratings with missing weather: 2 of 2\n"
      + "line-ratings: flows that are too high: 1 of 2\n"
    expect run_command("{rate_outage} --hours 1 --flows flows.csv --report overloads")
      == CommandResult { exit_code: 1, stdout, stderr }
  })
}

test "a list is refused if it has an unknown or repeated name, or is cut off" with scenarios {
  (row, expected) = each(
    ("Summit\n", refusal("out.csv:3: the stations file has no station named Summit")),
    ("Hill\n", refusal("out.csv:3: this station is already listed")),
    ("Port", cut_off("out.csv", 3)),
  )

  with_hill_out(shared_hill, others_at_noon + "Summit,2027-07-01T12:00:00Z,20,9,90,900\n", () => {
    write_file("out.csv", "station\nHill\n{row}")
    expect run_command("{rate_outage} --hours 1") == expected
  })
}

test "a listed station's weather and ties still have to be valid" with scenarios {
  with_hill_out(shared_hill, others_at_noon + "Hill,2027-07-01T12:00:00Z,-999,2,90,900\n", () => {
    rate = "{rate_outage} --hours 1"
    expect run_command(rate) == refusal("weather.csv:4: air_c: must be from -100 to 70")

    write_file("stations.csv", samples.stations_header + shared_hill + "Ridge,,Hill,1,0\n")
    expect run_command(rate)
      == refusal("stations.csv:6: there's already a row with this line, span and station")

    write_file("stations.csv", samples.stations_header + "Ridge,,Hill,1,0\n")
    expect run_command(rate) == refusal("stations.csv: span 1-2 of line Valley has no station")
  })
}
