import system { FakeLog, FakeStdout }

// The grinder complains 423 times: once in each of 29 entries, and 394 times in its total.
test "the technician's report" {
  var stdout = FakeStdout.new()
  code = with Console = edit stdout, Log = FakeLog.new() { main() }
  expect code == 0
  expect stdout.out.utf8_lossy().trim_end() == """
    32 of 32 entries are in use. The top five:
      critical boiler 1, heating      1   day 01 06:00 to day 01 06:00
      serious pump 2, extraction      4   day 07 06:00 to day 26 00:00
      minor water 3, idle         65535+  day 01 07:00 to day 30 23:59
      minor grinder 17, grinding      1   day 30 22:47 to day 30 22:47
      minor grinder 6, grinding       1   day 30 21:06 to day 30 21:06
    Folded into totals:
      grinder, at worst minor       394   day 01 08:25 to day 28 21:58
    """
}
