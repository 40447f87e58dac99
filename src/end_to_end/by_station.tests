// Runs with --stations.
import server/scenarios { CommandResult, run_command, write_file }
import ../samples
import ./fixtures { rate_stations, refusal, ridge_spans, valley_spans, with_stations }

test "a line's row names its weakest span's station, and unused ones are skipped" with scenarios {
  ties = "Ridge,,Hill,1,0\nValley,,Hill,1,0\nValley,,Farm,1,0\n"
  rows = "Hill,2027-07-01T12:00:00Z,30,2,90,900\n"
    + "Farm,2027-07-01T12:00:00Z,31,1,90,900\n"
    + "Port,2027-07-01T12:00:00Z,45,0,0,1100\n"
    + "Port,2027-07-01T12:00:00Z,45,0,0,1100\n"
    + "Hill,2027-07-01T13:00:00Z,32,1,90,950\n"
    + "Farm,2027-07-01T13:00:00Z,30,3,60,800\n"

  with_stations(ridge_spans + valley_spans, ties, rows, () => {
    flows = "Ridge,2027-07-01T12:00:00Z,600\n"
      + "Ridge,2027-07-01T13:00:00Z,750\n"
      + "Valley,2027-07-01T12:00:00Z,-500\n"
      + "Valley,2027-07-01T13:00:00Z,500\n"
    write_file("flows.csv", samples.flows_header + flows)
    stdout = """
      line,hour,rating_a,weakest_span,spans_missing_weather,planned_a,overloaded,station
      Ridge,2027-07-01T12:00:00Z,743,2-3,0,600,no,Hill
      Ridge,2027-07-01T13:00:00Z,606,2-3,0,750,yes,Hill
      Valley,2027-07-01T12:00:00Z,611,1-2,0,-500,no,Farm
      Valley,2027-07-01T13:00:00Z,596,1-2,0,500,no,Hill

      """

    stderr = "line-ratings: flows that are too high: 1 of 4\n"
    expect run_command("{rate_stations} --hours 2 --flows flows.csv")
      == CommandResult { exit_code: 1, stdout, stderr }
  })
}

test "a span's own share and offset replace its line's" with scenarios {
  ties = "Ridge,1-2,Hill,0.25,1.5\nRidge,,Hill,1,0\nValley,,Hill,0.5,3\nValley,2-3,Hill,1,-2\n"
  rows = "Hill,2027-07-01T12:00:00Z,30,4,90,900\n"

  with_stations(ridge_spans + valley_spans, ties, rows, () => {
    stdout = """
      line,hour,span,rating_a,missing,station
      Ridge,2027-07-01T12:00:00Z,1-2,961.064,,Hill
      Ridge,2027-07-01T12:00:00Z,2-3,870.961,,Hill
      Valley,2027-07-01T12:00:00Z,1-2,708.964,,Hill
      Valley,2027-07-01T12:00:00Z,2-3,976.390,,Hill

      """

    expect run_command("{rate_stations} --hours 1 --report spans") == CommandResult { stdout }
  })
}

test "of equal stations, the first whose row wasn't replaced is named" with scenarios {
  ties = "Ridge,,Hill,1,0\nRidge,,Farm,1,0\nRidge,2-3,Hill,1,0\n"
  rows = "Farm,2027-07-01T12:00:00Z,30,2,90,900\n" + "Hill,2027-07-01T12:00:00Z,30,2,90,900\n"

  with_stations(ridge_spans, ties, rows, () => {
    stdout = """
      line,hour,span,rating_a,missing,station
      Ridge,2027-07-01T12:00:00Z,1-2,1156.345,,Hill
      Ridge,2027-07-01T12:00:00Z,2-3,743.325,,Farm

      """

    expect run_command("{rate_stations} --hours 1 --report spans") == CommandResult { stdout }
  })
}

test "a gap at any station is flagged, and takes the worst case as it's given" with scenarios {
  ties = "Ridge,,Hill,0.5,2\nRidge,1-2,Farm,1,0\n"
  rows = "Hill,2027-07-01T12:00:00Z,30,2,90,900\n"
    + "Farm,2027-07-01T12:00:00Z,20,8,90,\n"
    + "Hill,2027-07-01T13:00:00Z,,,90,400\n"
    + "Farm,2027-07-01T13:00:00Z,20,8,,300\n"
    + "Farm,2027-07-01T14:00:00Z,20,8,90,300\n"

  with_stations(ridge_spans, ties, rows, () => {
    stdout = """
      line,hour,span,rating_a,missing,station
      Ridge,2027-07-01T12:00:00Z,1-2,954.439,sun_w_m2,Hill
      Ridge,2027-07-01T12:00:00Z,2-3,617.102,,Hill
      Ridge,2027-07-01T13:00:00Z,1-2,884.583,air_c wind_m_s wind_from_deg,Hill
      Ridge,2027-07-01T13:00:00Z,2-3,672.639,air_c wind_m_s,Hill
      Ridge,2027-07-01T14:00:00Z,1-2,544.936,air_c wind_m_s wind_from_deg sun_w_m2,Hill
      Ridge,2027-07-01T14:00:00Z,2-3,544.936,air_c wind_m_s wind_from_deg sun_w_m2,Hill

      """

    stderr = "line-ratings: ratings with missing weather: 3 of 3\n"
    expect run_command("{rate_stations} --hours 3 --report spans")
      == CommandResult { stdout, stderr }
  })
}

test "a misspelled station is counted first, and rates its span in the worst case" with scenarios {
  ties = "Ridge,,Hill,1,0\nRidge,2-3,Fram,0.5,2\nValley,,Hill,1,0\nValley,,Port,1,0\n"
  rows = "Hill,2027-07-01T12:00:00Z,30,2,90,900\n"
    + "Farm,2027-07-01T12:00:00Z,30,2,90,900\n"
    + "Port,2027-07-01T12:00:00Z,25,4,90,\n"
    + "Hill,2027-07-01T13:00:00Z,30,2,90,900\n"
    + "Port,2027-07-01T13:00:00Z,25,4,90,700\n"

  with_stations(ridge_spans + valley_spans, ties, rows, () => {
    flows = "Ridge,2027-07-01T12:00:00Z,500\n"
      + "Ridge,2027-07-01T13:00:00Z,600\n"
      + "Valley,2027-07-01T12:00:00Z,900\n"
      + "Valley,2027-07-01T13:00:00Z,500\n"
    write_file("flows.csv", samples.flows_header + flows)
    stdout = """
      line,hour,rating_a,weakest_span,spans_missing_weather,planned_a,overloaded,station
      Ridge,2027-07-01T13:00:00Z,544,2-3,1,600,yes,Fram
      Valley,2027-07-01T12:00:00Z,738,1-2,2,900,yes,Hill

      """

    stderr = "line-ratings: stations with no weather: 1 of 3\n"
      + "line-ratings: ratings with missing weather: 3 of 4\n"
      + "line-ratings: flows that are too high: 2 of 4\n"
    expect run_command("{rate_stations} --hours 2 --flows flows.csv --report overloads")
      == CommandResult { exit_code: 1, stdout, stderr }
  })
}

test "a station with an empty row isn't counted, but one with only other hours is" with scenarios {
  ties = "Ridge,,Hill,1,0\nRidge,1-2,Hill,0.5,0\nRidge,,Farm,1,0\n"
  rows = "Hill,2027-07-01T13:00:00Z,,,,\nFarm,2027-07-01T14:00:00Z,30,2,90,900\n"
  with_stations(ridge_spans, ties, rows, () => {
    result = run_command("{rate_stations} --hours 2 --report {each("lines", "spans")}")
    expect result.exit_code == 0
    expect result.stderr.starts_with("line-ratings: stations with no weather: 1 of 2\n")
  })
}

test "a span with no station is refused" with scenarios {
  ties = "Ridge,,Hill,1,0\nValley,1-2,Hill,1,0\n"
  rows = "Hill,2027-07-01T12:00:00Z,30,2,90,900\n"

  with_stations(ridge_spans + valley_spans, ties, rows, () => {
    expect run_command("{rate_stations} --hours 2")
      == refusal("stations.csv: span 2-3 of line Valley has no station")
  })
}

test "a repeated tie is refused" with scenarios {
  ties = "Ridge,,Hill,1,0\nRidge,1-2,Hill,0.5,0\nRidge,,Hill,0.8,0\n"
  rows = "Hill,2027-07-01T12:00:00Z,30,2,90,900\n"

  with_stations(ridge_spans, ties, rows, () => {
    expect run_command("{rate_stations} --hours 2")
      == refusal("stations.csv:4: there's already a row with this line, span and station")
  })
}

test "air that an offset takes out of range in a rated hour is refused" with scenarios {
  ties = "Ridge,,Hill,1,0\nRidge,2-3,Hill,1,15\n"
  rows = "Hill,2027-07-01T14:00:00Z,60,2,90,900\n"
    + "Hill,2027-07-01T12:00:00Z,55,2,90,900\n"
    + "Hill,2027-07-01T13:00:00Z,56,2,90,900\n"

  with_stations(ridge_spans, ties, rows, () => {
    expect run_command("{rate_stations} --hours 2") == refusal(
      "weather.csv:4: air_c: must be from -100 to 70 after a span's offset of 15 is added"
    )
  })
}
