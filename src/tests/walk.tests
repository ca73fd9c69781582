// Menus under a limit on walking.
import server/scenarios { CommandResult, run_command }
import /src/main { with_tool }

const umoja_menu = """
  Westlands to Umoja, leaving at 23:01, walking at most 30 min

  1. KSh 110, 75 min, 2 changes, 7 min on foot, arriving at 00:16 (fastest)
     23:01  Wait for route 23                       3 min
     23:04  Ride route 23 to Odeon                 13 min  KSh 40
     23:17  Walk to Kencom                          7 min
     23:24  Wait for route 34                       9 min
     23:33  Ride route 34 to Donholm               30 min  KSh 50
     00:03  Wait for route 60                       5 min
     00:08  Ride route 60 to Umoja                  8 min  KSh 20

  2. KSh 90, 79 min, 1 change, 24 min on foot, arriving at 00:20 (fewest changes)
     23:01  Wait for route 23                       3 min
     23:04  Ride route 23 to Odeon                 13 min  KSh 40
     23:17  Walk to Kencom                          7 min
     23:24  Wait for route 34                       9 min
     23:33  Ride route 34 to Donholm               30 min  KSh 50
     00:03  Walk to Umoja                          17 min

  3. KSh 80, 84 min, 1 change, 30 min on foot, arriving at 00:25 (cheapest, fewest changes)
     23:01  Wait for route 23                       3 min
     23:04  Ride route 23 to Odeon                 13 min  KSh 40
     23:17  Walk to Kencom                          7 min
     23:24  Walk to Bus Station                     6 min
     23:30  Walk to Gikomba                        17 min
     23:47  Wait for route 60                       5 min
     23:52  Ride route 60 to Umoja                 33 min  KSh 40

  """

test "without --walk, a journey may walk 30 minutes in all" with scenarios {
  with_tool(() => {
    expect run_command("plan westlands umoja --at 23:01") == CommandResult { stdout: umoja_menu }
  })
}

const kencom_menu = """
  Westlands to Kencom, leaving at 10:00, walking at most 52 min

  1. KSh 0, 52 min, no changes, 52 min on foot, arriving at 10:52
     10:00  Walk to Museum Hill                    16 min
     10:16  Walk to Ngara                          14 min
     10:30  Walk to Odeon                          15 min
     10:45  Walk to Kencom                          7 min

  """

test "without --walk, the limit stretches to allow a fastest journey" with scenarios {
  with_tool(() => {
    on_foot = "plan westlands kencom --at 10:00 --rides 0"
    expect run_command(on_foot) == CommandResult { stdout: kencom_menu }
    expect run_command("{on_foot} --walk 52").stdout == kencom_menu
  })
}

const stadium_menu = """
  Bus Station to City Stadium, leaving at 12:00, walking at most 30 min

  1. KSh 30, 20 min, no changes, no walking, arriving at 12:20 (fastest)
     12:00  Wait for route 58                       4 min
     12:04  Ride route 58 to City Stadium          16 min  KSh 30

  2. KSh 20, 28 min, no changes, 15 min on foot, arriving at 12:28 (cheapest)
     12:00  Wait for route 58                       4 min
     12:04  Ride route 58 to Gikomba                9 min  KSh 20
     12:13  Walk to City Stadium                   15 min

  """

test "a journey with no walks says so" with scenarios {
  with_tool(() => {
    expect run_command("plan 'bus station' 'city stadium' --at 12:00")
      == CommandResult { stdout: stadium_menu }
  })
}
