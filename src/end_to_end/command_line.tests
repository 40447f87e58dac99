// The options, and the help.
import server/scenarios { CommandResult, run_command, write_file }
import ../samples
import ./fixtures { command, rate_ridge, refusal, ridge_weather, with_ridge, with_samples }

test "a day is rated unless --hours says otherwise" with scenarios {
  with_samples(() => {
    expect run_command(command.replace("--hours 2", ""))
      == run_command(command.replace("--hours 2", "--hours 24"))
  })
}

test "the worst case has to be given, and is checked" with scenarios {
  with_samples(() => {
    result = run_command(command.replace("--worst-air 40", each("", "--worst-air 313")))
    expect result.exit_code == 2 and result.stdout == "" and result.stderr.contains("--worst-air")
  })
}

test "an option that's given twice is refused, so no file of flows goes unchecked" with scenarios {
  (option, value) = each(
    ("--flows", "none.csv"),
    ("--report", "spans"),
    ("--from", "2027-01-08T12:00:00Z"),
    ("--hours", "1"),
    ("--worst-air", "-5"),
    ("--worst-wind", "9"),
    ("--worst-angle", "90"),
    ("--worst-sun", "0"),
  )

  with_samples(() => {
    write_file("none.csv", samples.flows_header)
    once = "{command} --flows flows.csv --report lines --worst-angle 0"
    expect run_command(once).exit_code == 1
    expect run_command("{once} {option} {value}")
      == refusal("{option} was given twice (see --help)")
  })
}

test "--out-of-service needs --stations, even if it lists none" with scenarios {
  with_ridge(() => {
    write_file("out.csv", "station\n")
    expect run_command("{rate_ridge} --out-of-service out.csv")
      == refusal("--out-of-service needs --stations (see --help)")
  })
}

fn help_refusal() -> CommandResult { refusal("-h or --help has to be given alone (see --help)") }

test "help is printed if it's asked for alone, and refused beside any argument" with scenarios {
  help = each("-h", "--help")
  others = each(rate_ridge, "2", "-h", "--help", "--unknown", "--hours 1 --hours 2").words().list()
  with_ridge(() => {
    alone = run_command(help)
    expect alone.exit_code == 0 and alone.stdout.starts_with("usage: ") and alone.stderr == ""

    for at in 0..=others.size {
      expect run_command("{others[..at].join(" ")} {help} {others[at..].join(" ")}")
        == help_refusal()
    }
  })
}

test "-h 2, as a slip for --hours 2, doesn't pass a flow that's too high" with scenarios {
  with_ridge(() => {
    expect run_command("{rate_ridge.replace("--hours", "-h")} --flows flows.csv") == help_refusal()
  })
}

test "only -h and --help themselves print help, and after -- they name a file" with scenarios {
  with_ridge(() => {
    expect run_command(each("-hh", "-h --", "-h ''")) == help_refusal()

    write_file("-h", ridge_weather)
    expect run_command("{rate_ridge.replace("weather.csv", "")} -- -h") == run_command(rate_ridge)
    expect run_command("-- spans.csv -h") == refusal("--from is needed (see --help)")
  })
}
