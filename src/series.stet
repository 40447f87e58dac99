// One station's weather, for each hour that's being rated.
import ./rows { Refusal }
import ./weather { AirOffset, Reading }

// A range that has the air offset of each of a station's ties. Any reading allows an offset of 0.
pub data Offsets { lowest: AirOffset = 0.0, highest: AirOffset = 0.0 }

pub fn Offsets.include(edit self, offset: AirOffset) {
  (@lowest, @highest) = (min(@lowest, offset), max(@highest, offset))
}

// An hour's reading is empty until it has had a row.
pub type Series {
  pub readonly offsets: Offsets,
  pub readonly readings: List<Reading>,
  has_row: List<Bool>,
}
  claim every reading in @readings {
    reading.allows(@offsets.lowest) and reading.allows(@offsets.highest)
  }

pub fn Series.new(offsets: Offsets, hour_count: Size) -> Series {
  Series {
    offsets,
    readings: List.filled(hour_count, Reading.empty()),
    has_row: List.filled(hour_count, false),
  }
}

pub inline fn Series.add(edit self, hour: Size, reading: Reading) {
  if @has_row[hour] {
    fail Refusal { message: "this station already has a row for this hour" }
  }

  if not reading.allows(@offsets.lowest) { fail out_of_range(@offsets.lowest) }
  if not reading.allows(@offsets.highest) { fail out_of_range(@offsets.highest) }
  (@readings[hour], @has_row[hour]) = (reading, true)
}

fn out_of_range(offset: AirOffset) -> Refusal {
  Refusal { message: "air_c: must be from -100 to 70 after a span's offset of {offset} is added" }
}
