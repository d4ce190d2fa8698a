import ./lab { Lab }

test "a lookout that has missed more edits than the store remembers searches the whole queue" {
  lab = Lab(["MATERIAL rose", "STATION m machine 1", "STOCK rose 1000", "QUEUE t 1000 1 rose 1000"])
  var lookout = Lookout { seen: lab.state.batches.watch_position() - 5_000 }
  expect lookout.sees_work(lab.state, Station { name: "m", kind: :machine, precision: 1 }, lab.now)
}
