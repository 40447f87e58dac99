// Runs with --flows.
import server/scenarios { CommandResult, run_command, write_file }
import ../report { Report }
import ../samples
import ./fixtures {
  command, rate_ridge, refusal, report_header, ridge_flows, ridge_spans, weather_warning,
  with_ridge, with_samples,
}

test "flows that are too high are marked, can be listed alone, and exit with 1" with scenarios {
  with_samples(() => {
    at_rating = "North,2027-01-07T12:00:00Z,1369,2-3,0,1369,no\n"
    reversed = "North,2027-01-07T13:00:00Z,1212,1-2,0,-1212.5,yes\n"
    unplanned = "South,2027-01-07T12:00:00Z,1159,1-2,1,,\n"
    flagged = "South,2027-01-07T13:00:00Z,473,1-2,1,600,yes\n"
    stderr = weather_warning
      + "line-ratings: ratings with no planned flow: 1 of 4\n"
      + "line-ratings: flows that are too high: 2 of 3\n"

    stdout = report_header + at_rating + reversed + unplanned + flagged
    expect run_command("{command} --flows flows.csv")
      == CommandResult { exit_code: 1, stdout, stderr }
    expect run_command("{command} --flows flows.csv --report overloads")
      == CommandResult { exit_code: 1, stdout: report_header + reversed + flagged, stderr }
    expect run_command("{command} --report overloads").stderr.contains("needs --flows")
  })
}

test "flows for hours that aren't rated are counted in a warning" with scenarios {
  with_samples(() => {
    result = run_command(command.replace("--hours 2", "--hours 1 --flows flows.csv"))
    expect result.exit_code == 0
    expect result.stderr.contains("flows not checked, as their hours weren't rated: 2\n")
  })
}

test "ratings that have no flow to check are counted in a warning" with scenarios {
  with_ridge(() => {
    rows = "Ridge,2027-07-01T11:00:00Z,5000\nRidge,2027-07-01T12:00:00Z,600\n"
    write_file("flows.csv", samples.flows_header + rows)
    stderr = "line-ratings: flows not checked, as their hours weren't rated: 1\n"
      + "line-ratings: ratings with no planned flow: 1 of 2\n"
    expect run_command("{rate_ridge} --flows flows.csv --report overloads")
      == CommandResult { stdout: report_header, stderr }
  })
}

test "a rating of 0 allows only a flow of 0, and the counts come in order" with scenarios {
  flows = "Ridge,2027-07-01T12:00:00Z,-743.1\n"
    + "Ridge,2027-07-01T13:00:00Z,606\n"
    + "Low,2027-07-01T12:00:00Z,0\n"
    + "Low,2027-07-02T11:00:00Z,0.5\n"
    + "Low,2027-07-02T12:00:00Z,900\n"

  with_ridge(() => {
    // Low has no weather, and its limit is below the worst case's air.
    write_file("spans.csv", ridge_spans + "Low,1-2,0,30,{samples.drake}\n")
    write_file("flows.csv", samples.flows_header + flows)
    stdout = report_header
      + "Ridge,2027-07-01T12:00:00Z,743,2-3,0,-743.1,yes\n"
      + "Low,2027-07-02T11:00:00Z,0,1-2,1,0.5,yes\n"
    stderr = "line-ratings: ratings with missing weather: 46 of 48\n"
      + "line-ratings: flows not checked, as their hours weren't rated: 1\n"
      + "line-ratings: ratings with no planned flow: 44 of 48\n"
      + "line-ratings: flows that are too high: 2 of 4\n"
    expect run_command(rate_ridge.replace("--hours 2", "--flows flows.csv --report overloads"))
      == CommandResult { exit_code: 1, stdout, stderr }
  })
}

test "one flow is enough, for any line and hour, even if it's 0" with scenarios {
  with_samples(() => {
    row = "{each("North", "South")},2027-01-07T{each(12, 13)}:00:00Z,0\n"
    write_file("flows.csv", samples.flows_header + row)
    result = run_command("{command} --flows flows.csv")
    expect result.exit_code == 0
    expect result.stderr == weather_warning + "line-ratings: ratings with no planned flow: 3 of 4\n"
  })
}

test "a run that would check no flow is refused" with scenarios {
  (flows, day) = each((ridge_flows, "2027-07-02"), (samples.flows_header, "2027-07-01"))
  rate = "{rate_ridge.replace("2027-07-01", day)} --flows flows.csv"
  with_ridge(() => {
    write_file("flows.csv", flows)
    hours = "from {day}T12:00:00Z to {day}T13:00:00Z"
    expect run_command("{rate} --report {each(Report.all).name}")
      == refusal("flows.csv: there's no flow for any hour that's being rated, {hours}")
  })
}

test "a mistake in a flow is refused with its line" with scenarios {
  (row, message) = each(
    ("West,2027-01-07T12:00:00Z,1", "there's no line named West"),
    ("North,2027-01-07T12:00:00Z,1", "this line already has a flow for this hour"),
    ("South,2027-01-07T12:00:00Z,NaN", "planned_a: must be a finite number"),
    ("South,2027-01-07T12:00:00Z,1e999", "planned_a: must be a number"),
    ("South,2027-01-07T12:00:00Z,", "planned_a: is empty, but must be a number"),
  )

  with_samples(() => {
    write_file("flows.csv", "{samples.flows}{row}\n")
    expect run_command("{command} --flows flows.csv") == refusal("flows.csv:5: {message}")
  })
}

test "a mistake in a row is named even if no flow is for a rated hour" with scenarios {
  with_ridge(() => {
    write_file("flows.csv", samples.flows_header + "West,2027-07-02T12:00:00Z,600\n")
    expect run_command("{rate_ridge} --flows flows.csv")
      == refusal("flows.csv:2: there's no line named West")
  })
}
