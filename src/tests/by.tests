// Menus with a deadline.
import server/scenarios { CommandResult, run_command }
import /src/main { with_tool }

const before_rush_menu = """
  Kawangware to Kencom, arriving by 07:30, walking at most 30 min

  1. KSh 90, 44 min, no changes, no walking, leaving at 06:46, arriving at 07:30 (leaves latest)
     06:46  Wait for route 46                       5 min
     06:51  Ride route 46 to Kencom                39 min  KSh 90

  2. KSh 60, 44 min, no changes, no walking, leaving at 06:24, arriving at 07:08 (cheapest)
     06:24  Wait for route 46                       5 min
     06:29  Ride route 46 to Kencom                39 min  KSh 60

  """

test "with --by, leaving earlier can board before fares rise" with scenarios {
  with_tool(() => {
    expect run_command("plan kawangware kencom --by 07:30")
      == CommandResult { stdout: before_rush_menu }
  })
}

test "seconds in --by are ignored, even in telling which time is earlier" with scenarios {
  with_tool(() => {
    trip = "plan kawangware kencom"
    expect run_command("{trip} --by 07:30:59").stdout == before_rush_menu
    expect run_command("{trip} --by 07:30:10 --at 07:30:20") == CommandResult {
      exit_code: 1,
      stderr: "cheaper-ways: there's no journey by 07:30: the earliest arrives at 08:14\n",
    }
  })
}

const each_ride_menu = """
  Kariobangi to City Stadium, arriving by 07:20, walking at most 30 min

  1. KSh 80, 37 min, 1 change, no walking, leaving at 06:43, arriving at 07:20 (leaves latest)
     06:43  Wait for route 70                       8 min
     06:51  Ride route 70 to Buruburu              10 min  KSh 40
     07:01  Wait for route 58                       4 min
     07:05  Ride route 58 to City Stadium          15 min  KSh 40

  2. KSh 70, 37 min, 1 change, no walking, leaving at 06:21, arriving at 06:58
     06:21  Wait for route 70                       8 min
     06:29  Ride route 70 to Buruburu              10 min  KSh 30
     06:39  Wait for route 58                       4 min
     06:43  Ride route 58 to City Stadium          15 min  KSh 40

  3. KSh 50, 37 min, 1 change, no walking, leaving at 06:07, arriving at 06:44 (cheapest)
     06:07  Wait for route 70                       8 min
     06:15  Ride route 70 to Buruburu              10 min  KSh 30
     06:25  Wait for route 58                       4 min
     06:29  Ride route 58 to City Stadium          15 min  KSh 20

  """

test "each ride that boards before fares rise gives another choice" with scenarios {
  with_tool(() => {
    expect run_command("plan kariobangi 'city stadium' --by 07:20")
      == CommandResult { stdout: each_ride_menu }
  })
}

const long_wait_menu = """
  Kawangware to Eastleigh, arriving by 09:40, walking at most 30 min

  1. KSh 130, 80 min, 1 change, 6 min on foot, leaving at 08:20, arriving at 09:40 (leaves latest, fewest changes)
     08:20  Wait for route 46                       5 min
     08:25  Ride route 46 to Kencom                39 min  KSh 90
     09:04  Walk to Bus Station                     6 min
     09:10  Wait for route 9                        4 min
     09:14  Ride route 9 to Eastleigh              26 min  KSh 40

  2. KSh 120, 82 min, 2 changes, 14 min on foot, leaving at 08:18, arriving at 09:40
     08:18  Wait for route 102                     11 min
     08:29  Ride route 102 to Kangemi              14 min  KSh 20
     08:43  Wait for route 23                       3 min
     08:46  Ride route 23 to Museum Hill           21 min  KSh 70
     09:07  Walk to Ngara                          14 min
     09:21  Wait for route 9                        4 min
     09:25  Ride route 9 to Eastleigh              15 min  KSh 30

  3. KSh 120, 85 min, 1 change, 22 min on foot, leaving at 08:15, arriving at 09:40 (fewest changes)
     08:15  Wait for route 46                       5 min
     08:20  Ride route 46 to Kencom                39 min  KSh 90
     08:59  Walk to Odeon                           7 min
     09:06  Walk to Ngara                          15 min
     09:21  Wait for route 9                        4 min
     09:25  Ride route 9 to Eastleigh              15 min  KSh 30

  4. KSh 100, 92 min, 2 changes, 30 min on foot, leaving at 08:08, arriving at 09:40
     08:08  Wait for route 102                     11 min
     08:19  Ride route 102 to Kangemi              14 min  KSh 20
     08:33  Wait for route 23                       3 min
     08:36  Ride route 23 to Westlands             15 min  KSh 50
     08:51  Walk to Museum Hill                    16 min
     09:07  Walk to Ngara                          14 min
     09:21  Wait for route 9                        4 min
     09:25  Ride route 9 to Eastleigh              15 min  KSh 30

  5. KSh 90, 171 min, 1 change, 22 min on foot, leaving at 06:24, arriving at 09:15 (fewest changes)
     06:24  Wait for route 46                       5 min
     06:29  Ride route 46 to Kencom                39 min  KSh 60
     07:08  Walk to Odeon                           7 min
     07:15  Walk to Ngara                          15 min
     07:30  Wait for the fare to drop              90 min
     09:00  Ride route 9 to Eastleigh              15 min  KSh 30

  6. KSh 80, 194 min, 2 changes, 30 min on foot, leaving at 06:01, arriving at 09:15 (cheapest)
     06:01  Wait for route 102                     11 min
     06:12  Ride route 102 to Kangemi              14 min  KSh 20
     06:26  Wait for route 23                       3 min
     06:29  Ride route 23 to Westlands             15 min  KSh 30
     06:44  Walk to Museum Hill                    16 min
     07:00  Walk to Ngara                          14 min
     07:14  Wait for the fare to drop             106 min
     09:00  Ride route 9 to Eastleigh              15 min  KSh 30

  """

test "a journey may board before rush hour, and then wait for it to end" with scenarios {
  with_tool(() => {
    expect run_command("plan kawangware eastleigh --by 09:40 --spare 300 --show 9")
      == CommandResult { stdout: long_wait_menu }
  })
}

const three_places_menu = """
  Umoja to Westlands, arriving by 07:45, walking at most 30 min

  1. KSh 170, 75 min, 2 changes, 7 min on foot, leaving at 06:30, arriving at 07:45 (leaves latest)
     06:30  Wait for route 60                       5 min
     06:35  Ride route 60 to Donholm                8 min  KSh 30
     06:43  Wait for route 34                       9 min
     06:52  Ride route 34 to Kencom                30 min  KSh 70
     07:22  Walk to Odeon                           7 min
     07:29  Wait for route 23                       3 min
     07:32  Ride route 23 to Westlands             13 min  KSh 70

  2. KSh 140, 79 min, 1 change, 24 min on foot, leaving at 06:26, arriving at 07:45 (fewest changes)
     06:26  Walk to Donholm                        17 min
     06:43  Wait for route 34                       9 min
     06:52  Ride route 34 to Kencom                30 min  KSh 70
     07:22  Walk to Odeon                           7 min
     07:29  Wait for route 23                       3 min
     07:32  Ride route 23 to Westlands             13 min  KSh 70

  3. KSh 90, 96 min, 2 changes, 30 min on foot, leaving at 05:54, arriving at 07:30 (cheapest)
     05:54  Wait for route 60                       5 min
     05:59  Ride route 60 to City Stadium          26 min  KSh 30
     06:25  Wait for route 58                       4 min
     06:29  Ride route 58 to Bus Station           16 min  KSh 30
     06:45  Wait for route 9                        4 min
     06:49  Ride route 9 to Ngara                  11 min  KSh 30
     07:00  Walk to Museum Hill                    14 min
     07:14  Walk to Westlands                      16 min

  Raise --spare and --show to see 4 more journeys.

  """

test "with --by, leaving later counts as faster in giving out places" with scenarios {
  with_tool(() => {
    expect run_command("plan umoja westlands --by 07:45 --show 3")
      == CommandResult { stdout: three_places_menu }
  })
}

test "--by alone can offer a journey that has already left" with scenarios {
  with_tool(() => {
    trip = "plan kawangware kencom --by 12:20"  // A test starts at 12:00 in Nairobi.
    expect run_command(trip).stdout.contains("leaving at 11:36, arriving at 12:20")
    expect run_command("{trip} --at 12:00").exit_code == 1
  })
}

const tomorrow_menu = """
  Kawangware to Kencom, leaving at 08:31 or later, arriving by 08:30 the next day, walking at most 30 min

  1. KSh 90, 44 min, no changes, no walking, leaving at 07:46, arriving at 08:30
     07:46  Wait for route 46                       5 min
     07:51  Ride route 46 to Kencom                39 min  KSh 90

  Raise --spare to see 1 more journey.

  """

test "a deadline that's a minute before --at is on the next day" with scenarios {
  with_tool(() => {
    expect run_command("plan kawangware kencom --at 08:31 --by 08:30")
      == CommandResult { stdout: tomorrow_menu }
  })
}

const next_day_menu = """
  Kibera to Westlands, leaving at 22:30 or later, arriving by 00:20 the next day, walking at most 9 min

  1. KSh 130, 83 min, 3 changes, 6 min on foot, leaving at 22:57, arriving at 00:20
     22:57  Wait for route 8                        5 min
     23:02  Ride route 8 to Railways               31 min  KSh 50
     23:33  Walk to Bus Station                     6 min
     23:39  Wait for route 9                        4 min
     23:43  Ride route 9 to Ngara                  11 min  KSh 20
     23:54  Wait for route 45                       3 min
     23:57  Ride route 45 to Odeon                  7 min  KSh 20
     00:04  Wait for route 23                       3 min
     00:07  Ride route 23 to Westlands             13 min  KSh 40

  Raise --spare to see 1 more journey.

  Raise --walk to leave 25 min later.

  """

test "a deadline can be the next day, and more walking can mean leaving later" with scenarios {
  with_tool(() => {
    expect run_command("plan kibera westlands --by 00:20 --at 22:30 --walk 9 --spare 0")
      == CommandResult { stdout: next_day_menu }
  })
}

test "a trip to the same stop leaves at the deadline" with scenarios {
  with_tool(() => {
    journey = "1. KSh 0, 0 min, no changes, no walking, leaving at 08:00, arriving at 08:00"
    expect run_command("plan karen KAREN --by 08:00") == CommandResult {
      stdout: "Karen to Karen, arriving by 08:00, walking at most 30 min\n\n{journey}\n",
    }

    for at in ["", "--at 07:00", "--at 08:00", "--at 08:01"] {
      expect run_command("plan karen karen --by 08:00 {at}").stdout.ends_with("\n\n{journey}\n")
    }
  })
}
