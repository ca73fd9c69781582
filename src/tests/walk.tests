// Menus under a limit on walking.
import server/scenarios { CommandResult, run_command }
import /src/main { with_tool }

const umoja_menu = """
  Westlands to Umoja, leaving at 23:01, walking at most 30 min

  1. KSh 110, 75 min, 2 changes, 7 min on foot, arriving at 00:16 (fastest)
     23:01  Wait for route 23                       3 min
     23:04  Ride route 23 to Odeon                 13 min  KSh 40
     23:17  Walk to Kencom                          7 min
     23:24  Wait for route 34                       9 min
     23:33  Ride route 34 to Donholm               30 min  KSh 50
     00:03  Wait for route 60                       5 min
     00:08  Ride route 60 to Umoja                  8 min  KSh 20

  2. KSh 90, 79 min, 1 change, 24 min on foot, arriving at 00:20 (fewest changes)
     23:01  Wait for route 23                       3 min
     23:04  Ride route 23 to Odeon                 13 min  KSh 40
     23:17  Walk to Kencom                          7 min
     23:24  Wait for route 34                       9 min
     23:33  Ride route 34 to Donholm               30 min  KSh 50
     00:03  Walk to Umoja                          17 min

  3. KSh 80, 84 min, 1 change, 30 min on foot, arriving at 00:25 (cheapest, fewest changes)
     23:01  Wait for route 23                       3 min
     23:04  Ride route 23 to Odeon                 13 min  KSh 40
     23:17  Walk to Kencom                          7 min
     23:24  Walk to Bus Station                     6 min
     23:30  Walk to Gikomba                        17 min
     23:47  Wait for route 60                       5 min
     23:52  Ride route 60 to Umoja                 33 min  KSh 40

  """

test "without --walk, a journey may walk 30 minutes in all" with scenarios {
  with_tool(() => {
    expect run_command("plan westlands umoja --at 23:01") == CommandResult { stdout: umoja_menu }
  })
}

const kencom_menu = """
  Westlands to Kencom, leaving at 10:00, walking at most 52 min

  1. KSh 0, 52 min, no changes, 52 min on foot, arriving at 10:52
     10:00  Walk to Museum Hill                    16 min
     10:16  Walk to Ngara                          14 min
     10:30  Walk to Odeon                          15 min
     10:45  Walk to Kencom                          7 min

  """

test "without --walk, the limit stretches to allow a fastest journey" with scenarios {
  with_tool(() => {
    on_foot = "plan westlands kencom --at 10:00 --rides 0"
    expect run_command(on_foot) == CommandResult { stdout: kencom_menu }
    expect run_command("{on_foot} --walk 52").stdout == kencom_menu
  })
}

const stadium_menu = """
  Bus Station to City Stadium, leaving at 12:00, walking at most 30 min

  1. KSh 30, 20 min, no changes, no walking, arriving at 12:20 (fastest)
     12:00  Wait for route 58                       4 min
     12:04  Ride route 58 to City Stadium          16 min  KSh 30

  2. KSh 20, 28 min, no changes, 15 min on foot, arriving at 12:28 (cheapest)
     12:00  Wait for route 58                       4 min
     12:04  Ride route 58 to Gikomba                9 min  KSh 20
     12:13  Walk to City Stadium                   15 min

  """

test "a journey with no walks says so" with scenarios {
  with_tool(() => {
    expect run_command("plan 'bus station' 'city stadium' --at 12:00")
      == CommandResult { stdout: stadium_menu }
  })
}

const no_walking_menu = """
  Bomas to Museum Hill, leaving at 12:00, walking at most 0 min

  1. KSh 150, 77 min, 4 changes, no walking, arriving at 13:17 (fastest)
     12:00  Wait for route 125                      6 min
     12:06  Ride route 125 to Nyayo Stadium        21 min  KSh 50
     12:27  Wait for route 33                       4 min
     12:31  Ride route 33 to Bus Station           11 min  KSh 30
     12:42  Wait for route 9                        4 min
     12:46  Ride route 9 to Ngara                  11 min  KSh 20
     12:57  Wait for route 45                       3 min
     13:00  Ride route 45 to Odeon                  7 min  KSh 20
     13:07  Wait for route 23                       3 min
     13:10  Ride route 23 to Museum Hill            7 min  KSh 30

  2. KSh 140, 108 min, 3 changes, no walking, arriving at 13:48 (cheapest, fewest changes)
     12:00  Wait for route 24                      12 min
     12:12  Ride route 24 to Karen                 15 min  KSh 30
     12:27  Wait for route 111                      5 min
     12:32  Ride route 111 to Dagoretti Corner     16 min  KSh 40
     12:48  Wait for route 102                     11 min
     12:59  Ride route 102 to Kangemi              25 min  KSh 30
     13:24  Wait for route 23                       3 min
     13:27  Ride route 23 to Museum Hill           21 min  KSh 40

  Raise --walk to arrive 16 min sooner.

  """

test "--walk 0 allows only rides" with scenarios {
  with_tool(() => {
    expect run_command("plan Bomas 'Museum Hill' --at 12:00 --rides 5 --walk 0")
      == CommandResult { stdout: no_walking_menu }
  })
}
