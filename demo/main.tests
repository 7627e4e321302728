import system { FakeLog, FakeStdout }

test "the demo levels the lakes, fills the tank, runs a sluice and comes to rest" {
  var stdout = FakeStdout.new()
  code = with Console = edit stdout, Log = FakeLog.new() { main() }
  expect code == 0
  output = stdout.out.utf8_lossy()
  expect output.contains("###▆▆▆▆▆▆▆▆▆▆#########▆▆▅▅▆▅▆#")
  expect output.contains("#█#███████#")
  expect output.contains("let 30 units by in 30 steps")
  expect output.contains("####▆▆▆▆▆▆▆▆###########▅▅▅▅▅▅#")
  expect output.ends_with("There are 441 units, and 1000 more steps visited 0 rows.\n")
}
