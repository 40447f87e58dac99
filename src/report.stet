// Writes the results as CSV, a line of the grid at a time.
import csv
import io
import ./grid { Grid }
import ./hours { Hours }
import ./ratings { Ratings }

pub data Study { grid: Grid, hours: Hours, ratings: Ratings }

pub fn Study.write_lines(self, add: fn([u8]) fails io.Error) {
  add("line,hour,rating_a,weakest_span,spans_missing_weather\n")
  hour_texts = List.filled_by(@hours.count, hour => @hours.text(hour))
  var out = csv.Writer.for_programs(',', line_ending: :lf)
  for line in @grid.lines {
    for hour, hour_text in hour_texts {
      rating = @ratings.of_line(line, hour)
      out.write_cell(line.name)
      out.write_cell(hour_text)
      out.write_cell("{rating.amps}")
      out.write_cell(@grid.spans[line.first + rating.weakest].name)
      out.write_cell("{rating.spans_missing_weather}")
      out.end_row()
    }

    add(out.take_text())
  }
}
