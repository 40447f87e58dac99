// These tests run the real main on a simulated machine, as do those in end_to_end/, which has a
// file for each subject.
import server/scenarios { CommandResult, run_command, start_command, write_file }
import ./end_to_end/fixtures {
  command, rate_ridge, refusal, report_header, ridge_weather, weather_warning, with_any_case,
  with_ridge, with_samples,
}
import ./samples

// Runs a scene on a machine that has the command, and no files.
pub fn with_command(scene: fn()) { scenarios.run(main, autostart: false, scene) }

test "each line is rated for each hour, and its weakest span moves with the wind" with scenarios {
  with_samples(() => {
    stdout = """
      line,hour,rating_a,weakest_span,spans_missing_weather,planned_a,overloaded
      North,2027-01-07T12:00:00Z,1369,2-3,0,,
      North,2027-01-07T13:00:00Z,1212,1-2,0,,
      South,2027-01-07T12:00:00Z,1159,1-2,1,,
      South,2027-01-07T13:00:00Z,473,1-2,1,,

      """

    expect run_command(command) == CommandResult { stdout, stderr: weather_warning }
  })
}

test "each span's rating can be listed, with the weather that it lacks" with scenarios {
  with_samples(() => {
    stdout = """
      line,hour,span,rating_a,missing
      North,2027-01-07T12:00:00Z,1-2,2010.472,
      North,2027-01-07T12:00:00Z,2-3,1369.167,
      North,2027-01-07T13:00:00Z,1-2,1212.527,
      North,2027-01-07T13:00:00Z,2-3,1728.195,
      South,2027-01-07T12:00:00Z,1-2,1159.556,wind_m_s
      South,2027-01-07T13:00:00Z,1-2,473.349,air_c wind_m_s wind_from_deg sun_w_m2

      """

    expect run_command("{command} --report spans")
      == CommandResult { stdout, stderr: weather_warning }
  })
}

test "only missing values are replaced, and --worst-angle stands in for a direction"
    with scenarios {
  rows = "Ridge,1-2,2027-07-01T12:00:00Z,30,2,,900\n"
    + "Ridge,2-3,2027-07-01T12:00:00Z,41,,0,1100\n"
    + "Ridge,1-2,2027-07-01T13:00:00Z, ,1,90,\n"

  with_ridge(() => {
    write_file("weather.csv", samples.weather_header + rows)
    stdout = """
      line,hour,span,rating_a,missing
      Ridge,2027-07-01T12:00:00Z,1-2,972.025,wind_from_deg
      Ridge,2027-07-01T12:00:00Z,2-3,688.534,wind_m_s
      Ridge,2027-07-01T13:00:00Z,1-2,899.238,air_c sun_w_m2
      Ridge,2027-07-01T13:00:00Z,2-3,660.304,air_c wind_m_s wind_from_deg sun_w_m2

      """

    stderr = "line-ratings: ratings with missing weather: 2 of 2\n"
    expect run_command("{rate_ridge} --worst-angle 30 --report spans")
      == CommandResult { stdout, stderr }
  })
}

test "rows are matched by name in any time zone, and the first of equal spans is named"
    with scenarios {
  pole = `"Hill, upper","6"" pole"`
  spans = "Vale,9,0,75,{samples.drake}\n"
    + "{pole},45,75,{samples.drake}\n"
    + "Vale,1,180,75,{samples.drake}\n"
  rows = "Vale,1,2027-07-01T07:00:00-05:00,30,2,90,900\n"
    + "{pole},2027-07-01T17:30:00+05:30,30,2,90,900\n"
    + " Vale , 9 ,2027-07-01T12:00:00Z,30,2,90,900\n"

  with_command(() => {
    write_file("spans.csv", samples.spans_header + spans)
    write_file("weather.csv", samples.weather_header + rows)
    stdout = report_header
      + "Vale,2027-07-01T12:00:00Z,1156,9,0,,\n"
      + "\"Hill, upper\",2027-07-01T12:00:00Z,1052,\"6\"\" pole\",0,,\n"
    expect run_command(rate_ridge.replace("12:00:00Z --hours 2", "14:00:00+02:00 --hours 1"))
      == CommandResult { stdout }
  })
}

test "a weather file may have just a header" with scenarios {
  with_ridge(() => {
    write_file("weather.csv", samples.weather_header)
    stdout = report_header + "Ridge,2027-07-01T12:00:00Z,544,1-2,2,,\n"
    stderr = "line-ratings: ratings with missing weather: 1 of 1\n"
    expect run_command(rate_ridge.replace("--hours 2", "--hours 1"))
      == CommandResult { stdout, stderr }
  })
}

test "the whole report matches a plain model's" (seed: u32) with scenarios {
  with_any_case(seed, trial => {
    expect run_command(trial.rate) == trial.case.answer(:lines)
    expect run_command("{trial.rate} --report overloads") == trial.case.answer(:overloads)

    // The report of spans shows no flows, but they're still checked.
    expect run_command("{trial.rate} --report spans") == trial.case.answer(:spans)
  })
}

test "bad input is refused, and no ratings are printed" with scenarios {
  with_samples(() => {
    expect run_command(command.replace("weather.csv", "x")) == refusal("x: no such file or folder")
    expect run_command(command.replace("2027-01-07T12", "9999-12-31T23"))
      == refusal("--hours runs past the year 9999")

    expect run_command(command.replace("--hours 2", "--hours {Int.max_value()}"))
      == refusal("--hours runs past the year 9999")
    expect run_command(command.replace("--hours 2", "--hours 0")).exit_code == 2

    write_file("weather.csv", samples.forecast + "South,1-2,2027-01-07T13:00:00Z,-999,4,0,0\n")
    expect run_command(command) == refusal("weather.csv:7: air_c: must be from -100 to 70")
  })
}

test "a second row for a span's hour is refused, even in another time zone" with scenarios {
  with_ridge(() => {
    write_file("weather.csv", ridge_weather + "Ridge,2-3,2027-07-01T15:00:00+02:00,20,5,0,0\n")
    expect run_command("{rate_ridge} --flows flows.csv")
      == refusal("weather.csv:6: this span already has a row for this hour")
  })
}

test "a reader that goes away ends the tool with 141" with scenarios {
  with_samples(() => {
    process = start_command(command)
    process.close_output()
    expect process.wait_for_exit(1m) == 141
  })
}
