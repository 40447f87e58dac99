import csv
import random
import system { FakeDisk }
import time { Timestamp }
import ./grid { Grid }
import ./plan { Plan }
import ./rating
import ./runs { Place }
import ./samples
import ./sheets { quoted }
import ./span_forecast
import ./weather { Value }

with Fs, Disk, FileInfo, FileControl = FakeDisk.new()

// Writes a report's rows with lib/csv and interpolation, and rates each line from its spans.
fn plain_rows(study: Study, report: Report, names: [(Text, List<Text>)]) -> Text {
  var out = csv.Writer.for_programs(',', line_ending: :lf)
  for line, (line_name, span_names) in names {
    for hour in 0..study.hours.count {
      start = study.hours.text(hour)
      first = Place { span: study.grid.lines[line].first, hour }
      spans = study.ratings.excerpt(first, span_names.size, 1).ratings
      found = rating.of_line(spans)
      planned = study.plan.flow(line, hour)
      is_too_high = planned is some(flow) and flow.abs() > F64(found.amps)
      if report is :spans {
        for i, span in spans {
          amps = (F64(span.milliamps()) / 1000.0).to_fixed(3)
          missing = Value.all.filter(value => span.missing().has(value)).map(value => value.column)
          out.write_row([line_name, start, span_names[i], amps, missing.join(" ")])
        }
      } else if report is :lines or is_too_high {
        out.write_row([
          line_name,
          start,
          "{found.amps}",
          span_names[found.weakest],
          "{found.spans_missing_weather}",
          planned.map(flow => "{flow}") else "",
          if planned is none { "" } else if is_too_high { "yes" } else { "no" },
        ])
      }
    }
  }

  out.take_text()
}

// Some need quotes, and some are too long for a vector.
fn any_name(edit rng: random.Rng, number: Int) -> Text {
  "{number}" + ["", "", "é", ",", "\"", "x".repeat(rng.below(70))][rng.below(6)]
}

// One of each can carry nothing, one is ordinary, and two carry over 10,000 amperes.
const wires: List<Text> = [
  "0,{samples.drake}",
  "90,{samples.drake}",
  "90,28,0.001,0,1,1,0.25,1.75,0.4",
  "500,500,0.001,0,1,0,100,100,1",
]

test "reports are written as the plain way writes them, in parts of any size" (seed: u32) {
  var rng = random.new(seed), names = List<(Text, List<Text>)>()
  var spans: Text = samples.spans_header, weather: Text = samples.weather_header
  var flows: Text = samples.flows_header
  from = Timestamp.read(["2027-01-07T22:00:00Z", "0999-12-31T23:00:00.25Z"][rng.below(2)])
  hours = Hours.of(from else panic("that's a time"), 1 + rng.below(5)) else panic("they fit")
  for i in 0..1 + rng.below(3) {
    line = any_name(edit rng, i)
    span_names = List.filled_by(1 + rng.below(12), j => any_name(edit rng, j))
    for span in span_names {
      key = "{quoted(line)},{quoted(span)}"
      spans += "{key},0,{wires[rng.below(wires.size)]}\n"
      for hour in 0..hours.count {
        if rng.below(8) == 0 { continue }
        values = List.filled_by(4, _ => if rng.below(12) == 0 { "" } else { "{rng.below(30)}" })
        weather += "{key},{hours.text(hour)},{values.join(",")}\n"
      }
    }

    for hour in 0..hours.count {
      flow =
        ["0", "-0", "900", "-12000.5", "0.125", "1e300", "-1.2345678901234567e-6"].get(rng.below(9))
      if flow is some(amps) { flows += "{quoted(line)},{hours.text(hour)},{amps}\n" }
    }

    names.push((line, span_names))
  }

  io.save("weather.csv", weather)
  io.save("flows.csv", flows)
  grid = Grid.read(spans)
  ratings = span_forecast.rate(io.open("weather.csv"), grid, hours, samples.worst, :spans)
  plan = Plan.load(io.open("flows.csv"), grid, hours)
  study = Study { grid, hours, ratings, plan }
  for report in Report.all {
    some_parts = parts(study, report, 1 + rng.below(40))
    written = some_parts.flat_map(part => format(study, report, part, cells_of(hours)).text)
    expect written.utf8_lossy() == plain_rows(study, report, names)
  }
}
