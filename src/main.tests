// The tests that need main's private names. Those that only run the command are in tests/.
import system { FakeEnv, FakeLog, FakeStdout }
import tasks
import server/scenarios { run_command }

pub fn with_tool(scene: fn()) { scenarios.run(main, autostart: false, scene) }

test "the defaults are 4 rides, 45 spare minutes and 5 journeys" with scenarios {
  expect Options { at: none, by: none, walk: none }
    == Options { at: none, by: none, rides: 4, walk: none, spare: 45, close: 0, show: 5 }

  with_tool(() => {
    trip = "plan rongai parklands --at 08:10 --walk 999"
    usual = run_command(trip)
    expect usual == run_command("{trip} --rides 4 --spare 45 --show 5")
    for option in ["--rides 3", "--spare 44", "--spare 46", "--show 4", "--show 6"] {
      expect usual != run_command("{trip} {option}")
    }

    // Few trips gain from a fifth ride, but this one does.
    long_trip = "plan uthiru rongai --at 07:09"
    expect not run_command(long_trip).stdout.contains("4 changes")
    expect run_command("{long_trip} --rides 5").stdout.contains("2. KSh 230, 133 min, 4 changes")
  })
}

test "no menu is printed if the old module disagrees"
    with Env = FakeEnv.new(), Log = FakeLog.new(), Stdout, Console = FakeStdout.new() {
  Env.arguments = ["plan", "kibera", "westlands"]
  Env.arguments.extend(each(List<Text>(), ["--walk", "9"], ["--walk", "0"]))
  Env.arguments.extend(each(List<Text>(), ["--by", "08:00"], ["--by", "08:00", "--at", "07:59"]))
  OldPlanners.fastest.answer_next(none)
  expect main() == 3 and Stdout.out == ""
  expect Log.lines == ["cheaper-ways: the old planner disagrees about the fastest journey"]
}

test "a journey leaves now, by Nairobi's clock" {
  expect departure(none) == 12 * 60  // A test starts at 09:00 UTC.

  _ = tasks.sleep(12h + 7m)  // It's now tomorrow in Nairobi, but not by UTC.
  expect departure(none) == 7
}
