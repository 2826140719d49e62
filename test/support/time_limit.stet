// For a script that checks that making a large feed is quick.
import patchwork { PageError }
import tasks

// Returns none, and says so, if the work takes too long.
pub fn in_time<R: Owned + Copy>(
  name: Str,
  cpu_limit: Duration,
  work: fn() -> R fails PageError,
) -> R? {
  limits = tasks.Limits { cpu: :total(cpu_limit) }
  tasks.isolated(limits: limits, work) catch tasks.StopReport(stop) {
    Console.print("{name}: {stop}")
    return none
  }
}

// Returns false, and says why, if making and checking a feed takes too long or finds it wrong.
pub fn is_right_in_time(
  name: Str,
  cpu_limit: Duration,
  is_right: fn() -> Bool fails PageError,
) -> Bool {
  was_right = in_time(name, cpu_limit, is_right) else return false
  if not was_right { Console.print("{name}: it's the wrong feed") }
  was_right
}
