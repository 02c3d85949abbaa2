import system { FakeLog, FakeStdout }

test "the demo finds each kind, and rejects the damaged rows" {
  var stdout = FakeStdout.new()
  code = with Console = edit stdout, Log = FakeLog.new() { main() }
  expect code == 0
  expect stdout.out.utf8_lossy().lines().last_items(8) == [
    "Every vehicle: car 1, truck 2, tanker 3, boat 4",
    "Every car: car 1",
    "Every truck: truck 2, tanker 3",
    "Every tanker: tanker 3",
    "Every boat: boat 4",
    "A truck's rows: a truck",
    "Without the first: the row in vehicle is missing",
    "With a boat's too: the rows claim two kinds, truck and boat",
  ]
}
