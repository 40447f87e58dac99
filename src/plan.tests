import system { FakeDisk }
import ./samples

with Fs, Disk, FileInfo, FileControl = FakeDisk.new()

fn contents(plan: Plan) -> (List<Flow?>, Size) {
  (List.filled_by(4, cell => plan.flow(cell / 2, cell % 2)), plan.skipped_count)
}

const file = samples.flows + "South,2027-01-09T13:00:00+01:00,1e3\r\n"

test "the quick reader takes a simple file in any pieces, unless a flow is repeated" {
  (grid, hours) = (Grid.read(samples.spans), samples.two_hours())
  piece_bytes = each(1, 50, 1000)
  io.save("flows.csv", file)
  plan = Plan.load_simple(io.open("flows.csv"), grid, hours, piece_bytes) else panic("it's simple")
  expect contents(plan) == ([1369.0, -1212.5, none, 600.0], 1)

  io.save("flows.csv", file + "North,2027-01-07T13:00:00Z,0\n")
  expect Plan.load_simple(io.open("flows.csv"), grid, hours, piece_bytes) is none
}

test "the readers agree on damaged rows" {
  (grid, hours) = (Grid.read(samples.spans), samples.two_hours())
  header = samples.flows_header
  samples.each_damaged(file.trim_prefix(header), text => {
    entries = read_simple(header, text, grid, hours) else return
    var plan = Plan.blank(grid, hours)
    if entries.all(entry => plan.add(entry)) {
      plain = Plan.read(concat([header, text]), grid, hours) catch e { panic("{e.message}") }
      expect contents(plan) == contents(plain)
    }
  })
}
