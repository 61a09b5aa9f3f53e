import system { FakeLog, FakeStdout }

test "the day is its two shifts and the hour between them" {
  var stdout = FakeStdout.new()
  code = with Console = edit stdout, Log = FakeLog.new() { main() }
  expect code == 0
  expect stdout.out.utf8_lossy() == """
    early shift: 835.7 L on average over 7 h, and 566.7 liter-hours above 800 L
    late shift: 650.0 L on average over 3 h, and 50.0 liter-hours above 800 L
    whole day: 768.2 L on average over 11 h, and 616.7 liter-hours above 800 L
    late shift again: the span from 2027-01-16T06:00:00.000Z to 2027-01-16T22:00:00.000Z overlaps 2027-01-16T14:00:00.000Z to 2027-01-16T22:00:00.000Z

    """
}
