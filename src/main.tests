// The tests that need main's private names. Those that only run the command are in tests/.
import system { FakeEnv, FakeLog, FakeStdout }
import tasks
import server/scenarios { CommandResult, run_command }

pub fn with_tool(scene: fn()) { scenarios.run(main, autostart: false, scene) }

const kibera_menu = """
  Kibera to Westlands, leaving at 12:00, walking at most 34 min

  1. KSh 70, 58 min, 1 change, 10 min on foot, arriving at 12:58 (fastest)
     12:00  Wait for route 8                        5 min
     12:05  Ride route 8 to Prestige               10 min  KSh 30
     12:15  Walk to Yaya                           10 min
     12:25  Wait for route 118                     13 min
     12:38  Ride route 118 to Westlands            20 min  KSh 40

  2. KSh 40, 67 min, no changes, 34 min on foot, arriving at 13:07 (cheapest, fewest changes)
     12:00  Walk to Prestige                       24 min
     12:24  Walk to Yaya                           10 min
     12:34  Wait for route 118                     13 min
     12:47  Ride route 118 to Westlands            20 min  KSh 40

  """

test "a walk saves a second fare" with scenarios {
  with_tool(() => {
    expect run_command("plan kibera westlands --at 12:00 --walk 34")
      == CommandResult { stdout: kibera_menu }
  })
}

test "the defaults are 4 rides, 45 spare minutes and 5 journeys" with scenarios {
  expect Options { at: none, by: none, walk: none }
    == Options { at: none, by: none, rides: 4, walk: none, spare: 45, close: 0, show: 5 }

  with_tool(() => {
    trip = "plan rongai parklands --at 08:10 --walk 999"
    usual = run_command(trip)
    expect usual == run_command("{trip} --rides 4 --spare 45 --show 5")
    for option in ["--rides 3", "--spare 44", "--spare 46", "--show 4", "--show 6"] {
      expect usual != run_command("{trip} {option}")
    }

    // Few trips gain from a fifth ride, but this one does.
    long_trip = "plan uthiru rongai --at 07:09"
    expect not run_command(long_trip).stdout.contains("4 changes")
    expect run_command("{long_trip} --rides 5").stdout.contains("2. KSh 230, 133 min, 4 changes")
  })
}

test "fares rise from 06:30 to 09:00 and from 16:30 to 19:30" with scenarios {
  expect OldPlanner.nairobi().network().rush_hours.map(rush => (Int(rush.start), Int(rush.end)))
    == [(6 * 60 + 30, 9 * 60), (16 * 60 + 30, 19 * 60 + 30)]

  // The traveler boards 8 minutes after leaving.
  with_tool(() => {
    for (at, boards, fare) in [
      ("06:21", "06:29", 80),
      ("06:22", "06:30", 120),
      ("08:51", "08:59", 120),
      ("08:52", "09:00", 80),
      ("16:21", "16:29", 80),
      ("16:22", "16:30", 120),
      ("19:21", "19:29", 120),
      ("19:22", "19:30", 80),
    ] {
      printed = run_command("plan odeon roysambu --at {at} --show 1").stdout
      expect printed.contains(
        "{boards}  Ride route 45X to Roysambu             22 min  KSh {fare}\n"
      )
    }
  })
}

test "seconds in --at are ignored" with scenarios {
  with_tool(() => {
    expect run_command("plan kibera westlands --at 12:00:59 --walk 34").stdout == kibera_menu
  })
}

test "a trip to the same stop is free" with scenarios {
  with_tool(() => {
    expect run_command("plan 'bus station' 'BUS STATION' --at 23:59") == CommandResult {
      stdout: "Bus Station to Bus Station, leaving at 23:59, walking at most 30 min\n\n"
        + "1. KSh 0, 0 min, no changes, no walking, arriving at 23:59\n",
    }
  })
}

test "the stops are listed in order" with scenarios {
  with_tool(() => {
    expect run_command("stops").stdout.starts_with("Airport\nAllsops\nBomas\n")
  })
}

test "no menu is printed if the old module disagrees"
    with Env = FakeEnv.new(), Log = FakeLog.new(), Stdout, Console = FakeStdout.new() {
  Env.arguments = ["plan", "kibera", "westlands"]
  Env.arguments.extend(each(List<Text>(), ["--walk", "9"], ["--walk", "0"]))
  Env.arguments.extend(each(List<Text>(), ["--by", "08:00"], ["--by", "08:00", "--at", "07:59"]))
  OldPlanners.fastest.answer_next(none)
  expect main() == 3 and Stdout.out == ""
  expect Log.lines == ["cheaper-ways: the old planner disagrees about the fastest journey"]
}

test "a journey leaves now, by Nairobi's clock" {
  expect departure(none) == 12 * 60  // A test starts at 09:00 UTC.

  _ = tasks.sleep(12h + 7m)  // It's now tomorrow in Nairobi, but not by UTC.
  expect departure(none) == 7
}

const umoja_menu = """
  Westlands to Umoja, leaving at 23:01, walking at most 30 min

  1. KSh 110, 75 min, 2 changes, 7 min on foot, arriving at 00:16 (fastest)
     23:01  Wait for route 23                       3 min
     23:04  Ride route 23 to Odeon                 13 min  KSh 40
     23:17  Walk to Kencom                          7 min
     23:24  Wait for route 34                       9 min
     23:33  Ride route 34 to Donholm               30 min  KSh 50
     00:03  Wait for route 60                       5 min
     00:08  Ride route 60 to Umoja                  8 min  KSh 20

  2. KSh 90, 79 min, 1 change, 24 min on foot, arriving at 00:20 (fewest changes)
     23:01  Wait for route 23                       3 min
     23:04  Ride route 23 to Odeon                 13 min  KSh 40
     23:17  Walk to Kencom                          7 min
     23:24  Wait for route 34                       9 min
     23:33  Ride route 34 to Donholm               30 min  KSh 50
     00:03  Walk to Umoja                          17 min

  3. KSh 80, 84 min, 1 change, 30 min on foot, arriving at 00:25 (cheapest, fewest changes)
     23:01  Wait for route 23                       3 min
     23:04  Ride route 23 to Odeon                 13 min  KSh 40
     23:17  Walk to Kencom                          7 min
     23:24  Walk to Bus Station                     6 min
     23:30  Walk to Gikomba                        17 min
     23:47  Wait for route 60                       5 min
     23:52  Ride route 60 to Umoja                 33 min  KSh 40

  """

test "without --walk, a journey may walk 30 minutes in all" with scenarios {
  with_tool(() => {
    expect run_command("plan westlands umoja --at 23:01") == CommandResult { stdout: umoja_menu }
  })
}

const stadium_menu = """
  Bus Station to City Stadium, leaving at 12:00, walking at most 30 min

  1. KSh 30, 20 min, no changes, no walking, arriving at 12:20 (fastest)
     12:00  Wait for route 58                       4 min
     12:04  Ride route 58 to City Stadium          16 min  KSh 30

  2. KSh 20, 28 min, no changes, 15 min on foot, arriving at 12:28 (cheapest)
     12:00  Wait for route 58                       4 min
     12:04  Ride route 58 to Gikomba                9 min  KSh 20
     12:13  Walk to City Stadium                   15 min

  """

test "a journey with no walks says so" with scenarios {
  with_tool(() => {
    expect run_command("plan 'bus station' 'city stadium' --at 12:00")
      == CommandResult { stdout: stadium_menu }
  })
}

const kencom_menu = """
  Westlands to Kencom, leaving at 10:00, walking at most 52 min

  1. KSh 0, 52 min, no changes, 52 min on foot, arriving at 10:52
     10:00  Walk to Museum Hill                    16 min
     10:16  Walk to Ngara                          14 min
     10:30  Walk to Odeon                          15 min
     10:45  Walk to Kencom                          7 min

  """

test "without --walk, the limit stretches to allow a fastest journey" with scenarios {
  with_tool(() => {
    on_foot = "plan westlands kencom --at 10:00 --rides 0"
    expect run_command(on_foot) == CommandResult { stdout: kencom_menu }
    expect run_command("{on_foot} --walk 52").stdout == kencom_menu
  })
}

const before_rush_menu = """
  Kawangware to Kencom, arriving by 07:30, walking at most 30 min

  1. KSh 90, 44 min, no changes, no walking, leaving at 06:46, arriving at 07:30 (leaves latest)
     06:46  Wait for route 46                       5 min
     06:51  Ride route 46 to Kencom                39 min  KSh 90

  2. KSh 60, 44 min, no changes, no walking, leaving at 06:24, arriving at 07:08 (cheapest)
     06:24  Wait for route 46                       5 min
     06:29  Ride route 46 to Kencom                39 min  KSh 60

  """

test "with --by, leaving earlier can board before fares rise" with scenarios {
  with_tool(() => {
    expect run_command("plan kawangware kencom --by 07:30")
      == CommandResult { stdout: before_rush_menu }
  })
}

const three_places_menu = """
  Umoja to Westlands, arriving by 07:45, walking at most 30 min

  1. KSh 170, 75 min, 2 changes, 7 min on foot, leaving at 06:30, arriving at 07:45 (leaves latest)
     06:30  Wait for route 60                       5 min
     06:35  Ride route 60 to Donholm                8 min  KSh 30
     06:43  Wait for route 34                       9 min
     06:52  Ride route 34 to Kencom                30 min  KSh 70
     07:22  Walk to Odeon                           7 min
     07:29  Wait for route 23                       3 min
     07:32  Ride route 23 to Westlands             13 min  KSh 70

  2. KSh 140, 79 min, 1 change, 24 min on foot, leaving at 06:26, arriving at 07:45 (fewest changes)
     06:26  Walk to Donholm                        17 min
     06:43  Wait for route 34                       9 min
     06:52  Ride route 34 to Kencom                30 min  KSh 70
     07:22  Walk to Odeon                           7 min
     07:29  Wait for route 23                       3 min
     07:32  Ride route 23 to Westlands             13 min  KSh 70

  3. KSh 90, 96 min, 2 changes, 30 min on foot, leaving at 05:54, arriving at 07:30 (cheapest)
     05:54  Wait for route 60                       5 min
     05:59  Ride route 60 to City Stadium          26 min  KSh 30
     06:25  Wait for route 58                       4 min
     06:29  Ride route 58 to Bus Station           16 min  KSh 30
     06:45  Wait for route 9                        4 min
     06:49  Ride route 9 to Ngara                  11 min  KSh 30
     07:00  Walk to Museum Hill                    14 min
     07:14  Walk to Westlands                      16 min

  Raise --spare and --show to see 4 more journeys.

  """

test "with --by, leaving later counts as faster in giving out places" with scenarios {
  with_tool(() => {
    expect run_command("plan umoja westlands --by 07:45 --show 3")
      == CommandResult { stdout: three_places_menu }
  })
}

const each_ride_menu = """
  Kariobangi to City Stadium, arriving by 07:20, walking at most 30 min

  1. KSh 80, 37 min, 1 change, no walking, leaving at 06:43, arriving at 07:20 (leaves latest)
     06:43  Wait for route 70                       8 min
     06:51  Ride route 70 to Buruburu              10 min  KSh 40
     07:01  Wait for route 58                       4 min
     07:05  Ride route 58 to City Stadium          15 min  KSh 40

  2. KSh 70, 37 min, 1 change, no walking, leaving at 06:21, arriving at 06:58
     06:21  Wait for route 70                       8 min
     06:29  Ride route 70 to Buruburu              10 min  KSh 30
     06:39  Wait for route 58                       4 min
     06:43  Ride route 58 to City Stadium          15 min  KSh 40

  3. KSh 50, 37 min, 1 change, no walking, leaving at 06:07, arriving at 06:44 (cheapest)
     06:07  Wait for route 70                       8 min
     06:15  Ride route 70 to Buruburu              10 min  KSh 30
     06:25  Wait for route 58                       4 min
     06:29  Ride route 58 to City Stadium          15 min  KSh 20

  """

test "each ride that boards before fares rise gives another choice" with scenarios {
  with_tool(() => {
    expect run_command("plan kariobangi 'city stadium' --by 07:20")
      == CommandResult { stdout: each_ride_menu }
  })
}

const long_wait_menu = """
  Kawangware to Eastleigh, arriving by 09:40, walking at most 30 min

  1. KSh 130, 80 min, 1 change, 6 min on foot, leaving at 08:20, arriving at 09:40 (leaves latest, fewest changes)
     08:20  Wait for route 46                       5 min
     08:25  Ride route 46 to Kencom                39 min  KSh 90
     09:04  Walk to Bus Station                     6 min
     09:10  Wait for route 9                        4 min
     09:14  Ride route 9 to Eastleigh              26 min  KSh 40

  2. KSh 120, 82 min, 2 changes, 14 min on foot, leaving at 08:18, arriving at 09:40
     08:18  Wait for route 102                     11 min
     08:29  Ride route 102 to Kangemi              14 min  KSh 20
     08:43  Wait for route 23                       3 min
     08:46  Ride route 23 to Museum Hill           21 min  KSh 70
     09:07  Walk to Ngara                          14 min
     09:21  Wait for route 9                        4 min
     09:25  Ride route 9 to Eastleigh              15 min  KSh 30

  3. KSh 120, 85 min, 1 change, 22 min on foot, leaving at 08:15, arriving at 09:40 (fewest changes)
     08:15  Wait for route 46                       5 min
     08:20  Ride route 46 to Kencom                39 min  KSh 90
     08:59  Walk to Odeon                           7 min
     09:06  Walk to Ngara                          15 min
     09:21  Wait for route 9                        4 min
     09:25  Ride route 9 to Eastleigh              15 min  KSh 30

  4. KSh 100, 92 min, 2 changes, 30 min on foot, leaving at 08:08, arriving at 09:40
     08:08  Wait for route 102                     11 min
     08:19  Ride route 102 to Kangemi              14 min  KSh 20
     08:33  Wait for route 23                       3 min
     08:36  Ride route 23 to Westlands             15 min  KSh 50
     08:51  Walk to Museum Hill                    16 min
     09:07  Walk to Ngara                          14 min
     09:21  Wait for route 9                        4 min
     09:25  Ride route 9 to Eastleigh              15 min  KSh 30

  5. KSh 90, 171 min, 1 change, 22 min on foot, leaving at 06:24, arriving at 09:15 (fewest changes)
     06:24  Wait for route 46                       5 min
     06:29  Ride route 46 to Kencom                39 min  KSh 60
     07:08  Walk to Odeon                           7 min
     07:15  Walk to Ngara                          15 min
     07:30  Wait for the fare to drop              90 min
     09:00  Ride route 9 to Eastleigh              15 min  KSh 30

  6. KSh 80, 194 min, 2 changes, 30 min on foot, leaving at 06:01, arriving at 09:15 (cheapest)
     06:01  Wait for route 102                     11 min
     06:12  Ride route 102 to Kangemi              14 min  KSh 20
     06:26  Wait for route 23                       3 min
     06:29  Ride route 23 to Westlands             15 min  KSh 30
     06:44  Walk to Museum Hill                    16 min
     07:00  Walk to Ngara                          14 min
     07:14  Wait for the fare to drop             106 min
     09:00  Ride route 9 to Eastleigh              15 min  KSh 30

  """

test "a journey may board before rush hour, and then wait for it to end" with scenarios {
  with_tool(() => {
    expect run_command("plan kawangware eastleigh --by 09:40 --spare 300 --show 9")
      == CommandResult { stdout: long_wait_menu }
  })
}

const next_day_menu = """
  Kibera to Westlands, leaving at 22:30 or later, arriving by 00:20 the next day, walking at most 9 min

  1. KSh 130, 83 min, 3 changes, 6 min on foot, leaving at 22:57, arriving at 00:20
     22:57  Wait for route 8                        5 min
     23:02  Ride route 8 to Railways               31 min  KSh 50
     23:33  Walk to Bus Station                     6 min
     23:39  Wait for route 9                        4 min
     23:43  Ride route 9 to Ngara                  11 min  KSh 20
     23:54  Wait for route 45                       3 min
     23:57  Ride route 45 to Odeon                  7 min  KSh 20
     00:04  Wait for route 23                       3 min
     00:07  Ride route 23 to Westlands             13 min  KSh 40

  Raise --spare to see 1 more journey.

  Raise --walk to leave 25 min later.

  """

test "a deadline can be the next day, and more walking can mean leaving later" with scenarios {
  with_tool(() => {
    expect run_command("plan kibera westlands --by 00:20 --at 22:30 --walk 9 --spare 0")
      == CommandResult { stdout: next_day_menu }
  })
}

test "--by alone can offer a journey that has already left" with scenarios {
  with_tool(() => {
    trip = "plan kawangware kencom --by 12:20"  // A test starts at 12:00 in Nairobi.
    expect run_command(trip).stdout.contains("leaving at 11:36, arriving at 12:20")
    expect run_command("{trip} --at 12:00").exit_code == 1
  })
}

test "a deadline that's a minute before --at is on the next day" with scenarios {
  with_tool(() => {
    printed = run_command("plan kawangware kencom --at 08:31 --by 08:30").stdout
    expect printed.contains("arriving by 08:30 the next day")
      and printed.contains("leaving at 07:46, arriving at 08:30")
  })
}

test "a trip to the same stop leaves at the deadline" with scenarios {
  with_tool(() => {
    for at in ["", "--at 07:00", "--at 08:00", "--at 08:01"] {
      expect run_command("plan karen karen --by 08:00 {at}").stdout.ends_with(
        "\n\n1. KSh 0, 0 min, no changes, no walking, leaving at 08:00, arriving at 08:00\n"
      )
    }
  })
}

test "seconds in --by are ignored, even in telling which time is earlier" with scenarios {
  with_tool(() => {
    trip = "plan kawangware kencom"
    expect run_command("{trip} --by 07:30:59").stdout == before_rush_menu
    expect run_command("{trip} --by 07:30:10 --at 07:30:20").exit_code == 1
  })
}
