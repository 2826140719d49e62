import system { FakeLog, FakeStdout }

test "the missed messages are filled in, and the deleted one goes" {
  var stdout = FakeStdout.new()
  code = with Console = edit stdout, Log = FakeLog.new() { main() }
  expect code == 0
  expect stdout.out.utf8_lossy().lines() == [
    "A week ago: Hi | Oops | Lunch? | ...",
    "Today: Hi | Oops | Lunch? | ... | Sure | On my way | Here | ...",
    "Catching up: Hi | Oops | Lunch? | Yes | Where? | The park | ... | Sure | On my way | Here | ...",
    "Catching up: Hi | Oops | Lunch? | Yes | Where? | The park | Noon? | Sure | On my way | Here | ...",
    "Without [20]: Hi | Lunch? | Yes | Where? | The park | Noon? | Sure | On my way | Here | ...",
    "Rebuilt from 2 pages: Hi | Lunch? | Yes | Where? | The park | Noon? | Sure | On my way | Here | ...",
  ]
}
