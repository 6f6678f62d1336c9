import system { FakeLog, FakeStdout }

test "the demo begins with Dana's summary" {
  var stdout = FakeStdout.new()
  code = with Console = edit stdout, Log = FakeLog.new() { main() }
  expect code == 0
  expect stdout.out.utf8_lossy().lines()[0]
    == "Ben and Eli mentioned you. Cy locked the contract. You unlocked the contract. "
      + "Cy locked the contract. Ana and Ben have edited the budget and the plan. And 2 more updates."
}
