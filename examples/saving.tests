import system { FakeLog, FakeStdout }

with Console = FakeStdout.new(), Log = FakeLog.new()

fn printed() -> List<Text> { Console.out.utf8_lossy().lines().map(line => "{line}") }

test "each start finds one more save" {
  expect main() == 0
  expect printed()
    == ["A is blank, and B is blank", "A is good, and B is blank", "A is good, and B is good"]
}
