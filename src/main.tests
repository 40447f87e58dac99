// These tests run the real main on a simulated machine, as do those in end_to_end/, which has a
// file for each subject.
import server/scenarios { CommandResult, run_command, start_command, write_file }
import ./end_to_end/fixtures {
  command, rate_ridge, refusal, report_header, weather_warning, with_any_case, with_ridge,
  with_samples,
}
import ./samples

// Runs a scene on a machine that has the command, and no files.
pub fn with_command(scene: fn()) { scenarios.run(main, autostart: false, scene) }

test "each line is rated for each hour, and its weakest span moves with the wind" with scenarios {
  with_samples(() => {
    stdout = """
      line,hour,rating_a,weakest_span,spans_missing_weather,planned_a,overloaded
      North,2027-01-07T12:00:00Z,1369,2-3,0,,
      North,2027-01-07T13:00:00Z,1212,1-2,0,,
      South,2027-01-07T12:00:00Z,1159,1-2,1,,
      South,2027-01-07T13:00:00Z,473,1-2,1,,

      """

    expect run_command(command) == CommandResult { stdout, stderr: weather_warning }
  })
}

test "each span's rating can be listed, with the weather that it lacks" with scenarios {
  with_samples(() => {
    stdout = """
      line,hour,span,rating_a,missing
      North,2027-01-07T12:00:00Z,1-2,2010.472,
      North,2027-01-07T12:00:00Z,2-3,1369.167,
      North,2027-01-07T13:00:00Z,1-2,1212.527,
      North,2027-01-07T13:00:00Z,2-3,1728.195,
      South,2027-01-07T12:00:00Z,1-2,1159.556,wind_m_s
      South,2027-01-07T13:00:00Z,1-2,473.349,air_c wind_m_s wind_from_deg sun_w_m2

      """

    expect run_command("{command} --report spans")
      == CommandResult { stdout, stderr: weather_warning }
  })
}

test "a weather file may have just a header" with scenarios {
  with_ridge(() => {
    write_file("weather.csv", samples.weather_header)
    stdout = report_header + "Ridge,2027-07-01T12:00:00Z,544,1-2,2,,\n"
    stderr = "line-ratings: ratings with missing weather: 1 of 1\n"
    expect run_command(rate_ridge.replace("--hours 2", "--hours 1"))
      == CommandResult { stdout, stderr }
  })
}

test "the whole report matches a plain model's" (seed: u32) with scenarios {
  with_any_case(seed, trial => {
    expected = trial.expected()
    expect run_command(trial.rate) == expected
    expect run_command("{trial.rate} --report overloads")
      == CommandResult { ..expected, stdout: trial.case.overloads }

    // The report of spans shows no flows, but they're still checked.
    expect run_command("{trial.rate} --report spans")
      == CommandResult { ..expected, stdout: trial.case.span_report }
  })
}

test "bad input is refused, and no ratings are printed" with scenarios {
  with_samples(() => {
    expect run_command(command.replace("weather.csv", "x")) == refusal("x: no such file or folder")
    expect run_command(command.replace("2027-01-07T12", "9999-12-31T23"))
      == refusal("--hours runs past the year 9999")

    expect run_command(command.replace("--hours 2", "--hours {Int.max_value()}"))
      == refusal("--hours runs past the year 9999")
    expect run_command(command.replace("--hours 2", "--hours 0")).exit_code == 2

    write_file("weather.csv", samples.forecast + "South,1-2,2027-01-07T13:00:00Z,-999,4,0,0\n")
    expect run_command(command) == refusal("weather.csv:7: air_c: must be from -100 to 70")
  })
}

test "a reader that goes away ends the tool with 141" with scenarios {
  with_samples(() => {
    process = start_command(command)
    process.close_output()
    expect process.wait_for_exit(1m) == 141
  })
}
