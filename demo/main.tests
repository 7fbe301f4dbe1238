import system { FakeLog, FakeStdout }

test "the morning has an idle that pays off, a run that's cut short, and a rinse" {
  var stdout = FakeStdout.new()
  code = with Console = edit stdout, Log = FakeLog.new() { main() }
  expect code == 0

  output = stdout.out.utf8_lossy()
  expect output.contains("08:10  idle until 08:13") and output.contains("08:12  mix white")
  expect output.contains("+ barn, so: door 08:32, gate 08:47, barn 09:19\n08:27  switch to red")
  expect output.contains("postbox 08:42 (7 min late)")
  expect output.ends_with(
    "switch to rinse\n09:28  switch to white\n09:30  mix white for the barn\n"
  )
}
