// The flows that are planned for each line and hour.
import csv
import time { Timestamp }
import ./grid { Grid }
import ./hours { Hours }
import ./rows { Refusal }

// A NaN is above no rating, so it would pass as safe.
pub type Flow = F64 where it.is_finite(), "must be a finite number"

data FlowRow { line: Text, hour: Timestamp, planned_a: Flow }
FlowRow is csv.Csv

pub type Plan {
  by_line: List<List<Flow?>>,
  pub readonly skipped_count: Size = 0,  // the flows that are for hours that aren't being rated
}

pub fn Plan.empty(grid: Grid, hours: Hours) -> Plan {
  Plan { by_line: List.filled(grid.lines.size, List<Flow?>.filled(hours.count, none)) }
}

pub fn Plan.read(file: [u8], grid: Grid, hours: Hours) -> Plan {
  var plan = Plan.empty(grid, hours)
  rows.each_record<FlowRow>(file, (row, _) => {
    line = grid.find_line(row.line)
    if hours.find(row.hour) is some(hour) {
      edit flow = plan.by_line[line][hour]
      if flow is not none {
        fail Refusal { message: "this line already has a flow for this hour" }
      }

      flow = row.planned_a
    } else {
      plan.skipped_count += 1
    }
  })

  plan
}

pub fn Plan.flow(self, line: Size, hour: Size) -> Flow? { @by_line[line][hour] }
