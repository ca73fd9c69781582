import system { FakeEnv, FakeLog, FakeStdout }
import tasks
import server/scenarios { CommandResult, run_command }

fn with_tool(scene: fn()) { scenarios.run(main, autostart: false, scene) }

const kibera_menu = """
  Kibera to Westlands, leaving at 12:00

  1. KSh 70, 58 min, 1 change, 10 min on foot, arriving at 12:58 (fastest)
     12:00  Wait for route 8                        5 min
     12:05  Ride route 8 to Prestige               10 min  KSh 30
     12:15  Walk to Yaya                           10 min
     12:25  Wait for route 118                     13 min
     12:38  Ride route 118 to Westlands            20 min  KSh 40

  2. KSh 40, 67 min, no changes, 34 min on foot, arriving at 13:07 (cheapest, fewest changes)
     12:00  Walk to Prestige                       24 min
     12:24  Walk to Yaya                           10 min
     12:34  Wait for route 118                     13 min
     12:47  Ride route 118 to Westlands            20 min  KSh 40

  Raise --spare to see 1 more journey.

  """

test "a walk saves a second fare" with scenarios {
  with_tool(() => {
    expect run_command("plan kibera westlands --at 12:00") == CommandResult { stdout: kibera_menu }
  })
}

test "the last line names just the options that have to be raised" with scenarios {
  with_tool(() => {
    // Five journeys fill this menu, and the other two take too long.
    for (options, last_line) in [
      ("", "Raise --spare and --show to see 2 more journeys."),
      ("--show 7", "Raise --spare to see 2 more journeys."),
      ("--spare 144", "Raise --show to see 2 more journeys."),
      ("--spare 143 --show 7", "Raise --spare to see 1 more journey."),
      ("--spare 144 --show 6", "Raise --show to see 1 more journey."),
    ] {
      printed = run_command("plan railways embakasi --at 06:28 {options}").stdout
      expect printed.lines().last() == last_line
    }

    whole = run_command("plan railways embakasi --at 06:28 --spare 144 --show 7").stdout
    expect whole.contains("\n7. KSh 50, 202 min") and not whole.contains("Raise")
  })
}

test "the defaults are 4 rides, 45 spare minutes and 5 journeys" with scenarios {
  expect Options { at: none } == Options { at: none, rides: 4, spare: 45, show: 5 }

  with_tool(() => {
    trip = "plan rongai parklands --at 08:10"
    usual = run_command(trip)
    expect usual == run_command("{trip} --rides 4 --spare 45 --show 5")
    for option in ["--rides 3", "--spare 44", "--spare 46", "--show 4", "--show 6"] {
      expect usual != run_command("{trip} {option}")
    }

    // Few trips gain from a fifth ride, but this one does.
    long_trip = "plan uthiru rongai --at 07:09"
    expect not run_command(long_trip).stdout.contains("4 changes")
    expect run_command("{long_trip} --rides 5").stdout.contains("2. KSh 230, 133 min, 4 changes")
  })
}

test "fares rise from 06:30 to 09:00 and from 16:30 to 19:30" with scenarios {
  expect OldPlanner.nairobi().network().rush_hours.map(rush => (Int(rush.start), Int(rush.end)))
    == [(6 * 60 + 30, 9 * 60), (16 * 60 + 30, 19 * 60 + 30)]

  // The traveler boards 8 minutes after leaving.
  with_tool(() => {
    for (at, boards, fare) in [
      ("06:21", "06:29", 80),
      ("06:22", "06:30", 120),
      ("08:51", "08:59", 120),
      ("08:52", "09:00", 80),
      ("16:21", "16:29", 80),
      ("16:22", "16:30", 120),
      ("19:21", "19:29", 120),
      ("19:22", "19:30", 80),
    ] {
      printed = run_command("plan odeon roysambu --at {at} --show 1").stdout
      expect printed.contains(
        "{boards}  Ride route 45X to Roysambu             22 min  KSh {fare}\n"
      )
    }
  })
}

test "seconds in --at are ignored" with scenarios {
  with_tool(() => {
    expect run_command("plan kibera westlands --at 12:00:59").stdout == kibera_menu
  })
}

test "a stop's name is matched whole, and a trip to the same stop is free" with scenarios {
  with_tool(() => {
    for name in ["bus", "station", "kiberas", ""] {
      expect run_command("plan '{name}' karen").exit_code == 2
    }

    expect run_command("plan 'bus station' 'BUS STATION' --at 23:59") == CommandResult {
      stdout: "Bus Station to Bus Station, leaving at 23:59\n\n"
        + "1. KSh 0, 0 min, no changes, no walking, arriving at 23:59\n",
    }
  })
}

test "the stops are listed in order" with scenarios {
  with_tool(() => {
    expect run_command("stops").stdout.starts_with("Airport\nAllsops\nBomas\n")
  })
}

test "no journey exits with 1, and a wrong command line with 2" with scenarios {
  with_tool(() => {
    expect run_command("plan karen ruaka --rides 1") == CommandResult {
      exit_code: 1,
      stderr: "cheaper-ways: there's no journey within --rides 1\n",
    }

    expect run_command("plan karen mombasa") == CommandResult {
      exit_code: 2,
      stderr: "cheaper-ways: no stop is named mombasa. Try `cheaper-ways stops`\n",
    }

    for option in ["--rides -1", "--spare -1", "--show 0", "--at 24:00"] {
      expect run_command("plan karen ruaka {option}").exit_code == 2
    }
  })
}

test "no menu is printed if the old module disagrees"
    with Env = FakeEnv.new(), Log = FakeLog.new(), Stdout, Console = FakeStdout.new() {
  Env.arguments = ["plan", "kibera", "westlands"]
  OldPlanners.fastest.answer_next(none)
  expect main() == 3 and Stdout.out == ""
  expect Log.lines == ["cheaper-ways: the old planner disagrees about the fastest journey"]
}

test "a journey leaves now, by Nairobi's clock" {
  expect departure(none) == 12 * 60  // A test starts at 09:00 UTC.

  _ = tasks.sleep(12h + 7m)  // It's now tomorrow in Nairobi, but not by UTC.
  expect departure(none) == 7
}
