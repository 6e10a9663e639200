import system { FakeLog, FakeStdout }

test "the demo settles a tie, and then names a contradiction" {
  var stdout = FakeStdout.new()
  code = with Console = edit stdout, Log = FakeLog.new() { main() }
  expect code == 0
  expect stdout.out.utf8_lossy().lines() == [
    "From the calls (cost 25)",
    "  Suspect hill fuse, which cuts off Ada, Ben, Cleo.",
    "  It could as well be hill feeder.",
    "  Then school would be out too.",
    "  Doubt report 3, about Dev.",
    "After a crew finds the school lit (cost 25)",
    "  Suspect hill fuse, which cuts off Ada, Ben, Cleo.",
    "  Doubt report 3, about Dev.",
    "After a faulty sensor reports: report 5 is certain that hill feeder is out, "
      + "but report 4 is certain that school is working",
  ]
}
