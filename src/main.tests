// These tests run the real main on a simulated machine, as do those in end_to_end/, which has a
// file for each subject.
import server/scenarios { CommandResult, run_command, start_command, write_file }
import ./end_to_end/fixtures {
  command, flows_header, rate_ridge, refusal, report_header, ridge_flows, weather_warning,
  with_any_case, with_ridge, with_samples,
}
import ./samples

// Runs a scene on a machine that has the command, and no files.
pub fn with_command(scene: fn()) { scenarios.run(main, autostart: false, scene) }

test "each line is rated for each hour, and its weakest span moves with the wind" with scenarios {
  with_samples(() => {
    stdout = """
      line,hour,rating_a,weakest_span,spans_missing_weather,planned_a,overloaded
      North,2027-01-07T12:00:00Z,1369,2-3,0,,
      North,2027-01-07T13:00:00Z,1212,1-2,0,,
      South,2027-01-07T12:00:00Z,1159,1-2,1,,
      South,2027-01-07T13:00:00Z,473,1-2,1,,

      """

    expect run_command(command) == CommandResult { stdout, stderr: weather_warning }
  })
}

test "flows that are too high are marked, can be listed alone, and exit with 1" with scenarios {
  with_samples(() => {
    at_rating = "North,2027-01-07T12:00:00Z,1369,2-3,0,1369,no\n"
    reversed = "North,2027-01-07T13:00:00Z,1212,1-2,0,-1212.5,yes\n"
    unplanned = "South,2027-01-07T12:00:00Z,1159,1-2,1,,\n"
    flagged = "South,2027-01-07T13:00:00Z,473,1-2,1,600,yes\n"
    stderr = weather_warning
      + "line-ratings: ratings with no planned flow: 1 of 4\n"
      + "line-ratings: flows that are too high: 2 of 3\n"

    stdout = report_header + at_rating + reversed + unplanned + flagged
    expect run_command("{command} --flows flows.csv")
      == CommandResult { exit_code: 1, stdout, stderr }
    expect run_command("{command} --flows flows.csv --report overloads")
      == CommandResult { exit_code: 1, stdout: report_header + reversed + flagged, stderr }
    expect run_command("{command} --report overloads").stderr.contains("needs --flows")
  })
}

test "flows for hours that aren't rated are counted in a warning" with scenarios {
  with_samples(() => {
    result = run_command(command.replace("--hours 2", "--hours 1 --flows flows.csv"))
    expect result.exit_code == 0
    expect result.stderr.contains("flows not checked, as their hours weren't rated: 2\n")
  })
}

test "a mistake in a flow is refused with its line" with scenarios {
  (row, message) = each(
    ("West,2027-01-07T12:00:00Z,1", "there's no line named West"),
    ("North,2027-01-07T12:00:00Z,1", "this line already has a flow for this hour"),
    ("South,2027-01-07T12:00:00Z,NaN", "planned_a: must be a finite number"),
    ("South,2027-01-07T12:00:00Z,1e999", "planned_a: must be a number"),
    ("South,2027-01-07T12:00:00Z,", "planned_a: is empty, but must be a number"),
  )

  with_samples(() => {
    write_file("flows.csv", "{samples.flows}{row}\n")
    expect run_command("{command} --flows flows.csv") == refusal("flows.csv:5: {message}")
  })
}

test "each span's rating can be listed, with the weather that it lacks" with scenarios {
  with_samples(() => {
    stdout = """
      line,hour,span,rating_a,missing
      North,2027-01-07T12:00:00Z,1-2,2010.472,
      North,2027-01-07T12:00:00Z,2-3,1369.167,
      North,2027-01-07T13:00:00Z,1-2,1212.527,
      North,2027-01-07T13:00:00Z,2-3,1728.195,
      South,2027-01-07T12:00:00Z,1-2,1159.556,wind_m_s
      South,2027-01-07T13:00:00Z,1-2,473.349,air_c wind_m_s wind_from_deg sun_w_m2

      """

    expect run_command("{command} --report spans")
      == CommandResult { stdout, stderr: weather_warning }
  })
}

test "bad input is refused, and no ratings are printed" with scenarios {
  with_samples(() => {
    expect run_command(command.replace("weather.csv", "x")) == refusal("x: no such file or folder")
    expect run_command(command.replace("2027-01-07T12", "9999-12-31T23"))
      == refusal("--hours runs past the year 9999")

    expect run_command(command.replace("--hours 2", "--hours {Int.max_value()}"))
      == refusal("--hours runs past the year 9999")
    expect run_command(command.replace("--hours 2", "--hours 0")).exit_code == 2

    write_file("weather.csv", samples.forecast + "South,1-2,2027-01-07T13:00:00Z,-999,4,0,0\n")
    expect run_command(command) == refusal("weather.csv:7: air_c: must be from -100 to 70")
  })
}

test "a reader that goes away ends the tool with 141" with scenarios {
  with_samples(() => {
    process = start_command(command)
    process.close_output()
    expect process.wait_for_exit(1m) == 141
  })
}

test "the whole report matches a plain model's" (seed: u32) with scenarios {
  with_any_case(seed, trial => {
    expected = trial.expected()
    expect run_command(trial.rate) == expected
    expect run_command("{trial.rate} --report overloads")
      == CommandResult { ..expected, stdout: trial.case.overloads }

    // The report of spans shows no flows, but they're still checked.
    expect run_command("{trial.rate} --report spans")
      == CommandResult { ..expected, stdout: trial.case.span_report }
  })
}

test "a weather file may have just a header" with scenarios {
  with_ridge(() => {
    write_file("weather.csv", samples.weather_header)
    stdout = report_header + "Ridge,2027-07-01T12:00:00Z,544,1-2,2,,\n"
    stderr = "line-ratings: ratings with missing weather: 1 of 1\n"
    expect run_command(rate_ridge.replace("--hours 2", "--hours 1"))
      == CommandResult { stdout, stderr }
  })
}

test "ratings that have no flow to check are counted in a warning" with scenarios {
  with_ridge(() => {
    rows = "Ridge,2027-07-01T11:00:00Z,5000\nRidge,2027-07-01T12:00:00Z,600\n"
    write_file("flows.csv", flows_header + rows)
    stderr = "line-ratings: flows not checked, as their hours weren't rated: 1\n"
      + "line-ratings: ratings with no planned flow: 1 of 2\n"
    expect run_command("{rate_ridge} --flows flows.csv --report overloads")
      == CommandResult { stdout: report_header, stderr }
  })
}

test "a run that would check no flow is refused" with scenarios {
  (flows, day) = each((ridge_flows, "2027-07-02"), (flows_header, "2027-07-01"))
  rate = "{rate_ridge.replace("2027-07-01", day)} --flows flows.csv"
  with_ridge(() => {
    write_file("flows.csv", flows)
    hours = "from {day}T12:00:00Z to {day}T13:00:00Z"
    expect run_command("{rate} --report {each(Report.all).name}")
      == refusal("flows.csv: there's no flow for any hour that's being rated, {hours}")
  })
}

test "a mistake in a row is named even if no flow is for a rated hour" with scenarios {
  with_ridge(() => {
    write_file("flows.csv", flows_header + "West,2027-07-02T12:00:00Z,600\n")
    expect run_command("{rate_ridge} --flows flows.csv")
      == refusal("flows.csv:2: there's no line named West")
  })
}

test "one flow is enough, for any line and hour, even if it's 0" with scenarios {
  with_samples(() => {
    row = "{each("North", "South")},2027-01-07T{each(12, 13)}:00:00Z,0\n"
    write_file("flows.csv", flows_header + row)
    result = run_command("{command} --flows flows.csv")
    expect result.exit_code == 0
    expect result.stderr == weather_warning + "line-ratings: ratings with no planned flow: 3 of 4\n"
  })
}
