// Numbers every span and hour, and every line and hour, so that a run's rows have one position
// after another.
import ./runs { Order, Place, Run }

pub data Layout { order: Order, line_count: Size, span_count: Size, hour_count: Size }

// The number of a span or a line, which is one of `count`, in an hour.
pub spec fn Layout.index(self, count: Int, item: Int, hour: Int) -> Int {
  opaque
  if @order is :by_hour { hour * count + item } else { item * @hour_count + hour }
}

pub spec fn Layout.span_index(self, span: Int, hour: Int) -> Int { @index(@span_count, span, hour) }
pub spec fn Layout.line_index(self, line: Int, hour: Int) -> Int { @index(@line_count, line, hour) }

pub inline fn Layout.position(self, place: Place) -> Size {
  claim result == @span_index(place.span, place.hour)

  match @order {
    :by_hour => place.hour * @span_count + place.span
    :by_span => place.span * @hour_count + place.hour
  }
}

// Lines' cells are in the same order.
pub inline fn Layout.cell(self, line: Size, hour: Size) -> Size {
  claim result == @line_index(line, hour)

  match @order {
    :by_hour => hour * @line_count + line
    :by_span => line * @hour_count + hour
  }
}

// Whether a run has rows, and only for spans and hours that are being rated. One that went past the
// last of them would have the positions of other spans or hours.
pub inline fn Layout.covers(self, run: Run) -> Bool {
  Place { span, hour } = run.first
  room = if @order is :by_hour { @span_count - span } else { @hour_count - hour }
  span < @span_count and 0 <= hour < @hour_count and 0 < run.size <= room
}

// Returns as much of `count` positions from `first` as one run can cover.
pub fn Layout.run_at(self, first: Size, count: Size) -> Run {
  proved require count > 0, first < @span_count * @hour_count

  claim @covers(result) and result.size <= count
  claim @span_index(result.first.span, result.first.hour) == first

  longest = if @order is :by_hour { @span_count } else { @hour_count }
  (major, minor) = (first / longest, first % longest)
  place = match @order {
    :by_hour => Place { span: minor, hour: major }
    :by_span => Place { span: major, hour: minor }
  }

  Run { first: place, size: min(count, longest - minor) }
}

// No two spans or lines, and no two hours, share a number. A run has just its own rows' numbers.
pub proof fn Layout.numbers_run(self, count: Int, item: Int, hour: Int, size: Int) {
  require 0 <= item < count, 0 <= hour < @hour_count, size > 0
  require if @order is :by_hour { item + size <= count } else { hour + size <= @hour_count }

  claim 0 <= @index(count, item, hour) <= count * @hour_count - size
  claim every other in 0..count {
    every other_hour in 0..@hour_count {
      offset = @index(count, other, other_hour) - @index(count, item, hour)
      if @order is :by_hour {
        (0 <= offset < size) == (other_hour == hour and item <= other < item + size)
          and (other_hour != hour or offset == other - item)
      } else {
        (0 <= offset < size) == (other == item and hour <= other_hour < hour + size)
          and (other != item or offset == other_hour - hour)
      }
    }
  }
}

pub proof fn Layout.numbers_fit(self, count: Int) {
  claim every item in 0..count {
    every hour in 0..@hour_count { 0 <= @index(count, item, hour) < count * @hour_count }
  }
}

pub proof fn Layout.numbers_step(self, span: Int, hour: Int, spans: Int, hours: Int) {
  claim every i in 0..spans {
    every j in 0..hours {
      @span_index(span + i, hour + j)
        == @span_index(span, hour)
          + if @order is :by_hour { j * @span_count + i } else { i * @hour_count + j }
    }
  }
}

// The line that a cell is for.
pub spec fn Layout.line_at(self, cell: Int) -> Int {
  if @order is :by_hour { cell % max(@line_count, 1) } else { cell / max(@hour_count, 1) }
}

pub proof fn Layout.finds_lines(self) {
  claim every line in 0..@line_count {
    every hour in 0..@hour_count {
      0 <= @line_index(line, hour) < @line_count * @hour_count
        and @line_at(@line_index(line, hour)) == line
    }
  }
}
