// These tests run the real main on a simulated machine.
import server/scenarios { CommandResult, run_command, start_command, write_file }
import ./samples

const worst = "--worst-air 40 --worst-wind 0.6 --worst-sun 1000"
const command = "spans.csv weather.csv --from 2027-01-07T12:00:00Z --hours 2 {worst}"

fn with_samples(scene: fn()) {
  scenarios.run(main, autostart: false, () => {
    write_file("spans.csv", samples.spans)
    write_file("weather.csv", samples.forecast)
    scene()
  })
}

fn refusal(message: Str) -> CommandResult {
  CommandResult { exit_code: 2, stderr: "line-ratings: {message}\n" }
}

test "each line is rated for each hour, and its weakest span moves with the wind" with scenarios {
  with_samples(() => {
    stdout = """
      line,hour,rating_a,weakest_span,spans_missing_weather
      North,2027-01-07T12:00:00Z,1369,2-3,0
      North,2027-01-07T13:00:00Z,1212,1-2,0
      South,2027-01-07T12:00:00Z,1159,1-2,1
      South,2027-01-07T13:00:00Z,473,1-2,1

      """

    expect run_command(command) == CommandResult { stdout }
  })
}

test "bad input is refused, and no ratings are printed" with scenarios {
  with_samples(() => {
    expect run_command(command.replace("weather.csv", "x")) == refusal("x: no such file or folder")
    expect run_command(command.replace("2027-01-07T12", "9999-12-31T23"))
      == refusal("--hours runs past the year 9999")

    write_file("weather.csv", samples.forecast + "South,1-2,2027-01-07T13:00:00Z,-999,4,0,0")
    expect run_command(command) == refusal("weather.csv:7: air_c: must be from -100 to 70")
  })
}

test "the worst case has to be given, and is checked" with scenarios {
  with_samples(() => {
    result = run_command(command.replace("--worst-air 40", each("", "--worst-air 313")))
    expect result.exit_code == 2 and result.stdout == "" and result.stderr.contains("--worst-air")
  })
}

test "a reader that goes away ends the tool with 141" with scenarios {
  with_samples(() => {
    process = start_command(command)
    process.close_output()
    expect process.wait_for_exit(1m) == 141
  })
}
