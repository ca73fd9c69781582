// Menus with --close.
import server/scenarios { CommandResult, run_command }
import /src/main { with_tool }

const unthinned_menu = """
  Bomas to Kencom, leaving at 08:30, walking at most 30 min

  1. KSh 120, 44 min, no changes, 9 min on foot, arriving at 09:14 (fastest, fewest changes)
     08:30  Wait for route 125                      6 min
     08:36  Ride route 125 to Railways             29 min  KSh 120
     09:05  Walk to Kencom                          9 min

  2. KSh 100, 65 min, 1 change, 6 min on foot, arriving at 09:35
     08:30  Wait for route 24                      12 min
     08:42  Ride route 24 to Langata                7 min  KSh 30
     08:49  Wait for route 15                       6 min
     08:55  Ride route 15 to Bus Station           34 min  KSh 70
     09:29  Walk to Kencom                          6 min

  3. KSh 70, 68 min, no changes, 9 min on foot, arriving at 09:38 (cheapest, fewest changes)
     08:30  Wait for the fare to drop              30 min
     09:00  Ride route 125 to Railways             29 min  KSh 70
     09:29  Walk to Kencom                          9 min

  """

test "--close leaves out a journey if a cheaper one is at most that much slower" with scenarios {
  with_tool(() => {
    expect run_command("plan bomas kencom --at 08:30 --close 3")
      == CommandResult { stdout: thinned_menu }
    expect run_command("plan bomas kencom --at 08:30 --close 2")
      == CommandResult { stdout: unthinned_menu }
  })
}

const chain_menu = """
  Bomas to Bus Station, leaving at 08:30, walking at most 30 min

  1. KSh 120, 41 min, no changes, 6 min on foot, arriving at 09:11 (fastest)
     08:30  Wait for route 125                      6 min
     08:36  Ride route 125 to Railways             29 min  KSh 120
     09:05  Walk to Bus Station                     6 min

  2. KSh 70, 65 min, no changes, 6 min on foot, arriving at 09:35 (cheapest)
     08:30  Wait for the fare to drop              30 min
     09:00  Ride route 125 to Railways             29 min  KSh 70
     09:29  Walk to Bus Station                     6 min

  Drop --close to see 2 more journeys.

  """

test "a journey that --close leaves out is still a close rival to another" with scenarios {
  with_tool(() => {
    expect run_command("plan bomas 'bus station' --at 08:30 --close 5")
      == CommandResult { stdout: chain_menu }
  })
}

const short_spare_menu = """
  Bus Station to City Stadium, leaving at 08:00, walking at most 30 min

  1. KSh 60, 20 min, no changes, no walking, arriving at 08:20 (fastest)
     08:00  Wait for route 58                       4 min
     08:04  Ride route 58 to City Stadium          16 min  KSh 60

  2. KSh 40, 28 min, no changes, 15 min on foot, arriving at 08:28 (cheapest)
     08:00  Wait for route 58                       4 min
     08:04  Ride route 58 to Gikomba                9 min  KSh 40
     08:13  Walk to City Stadium                   15 min

  Drop --close and raise --spare to see 2 more journeys.

  """

test "a journey beyond --spare isn't a close rival" with scenarios {
  with_tool(() => {
    expect run_command("plan 'bus station' 'city stadium' --at 08:00 --spare 8 --close 5")
      == CommandResult { stdout: short_spare_menu }
  })
}

const githurai_menu = """
  Railways to Githurai, leaving at 08:00, walking at most 30 min

  1. KSh 150, 53 min, no changes, 16 min on foot, arriving at 08:53 (fastest, fewest changes)
     08:00  Walk to Kencom                          9 min
     08:09  Walk to Odeon                           7 min
     08:16  Wait for route 45X                      8 min
     08:24  Ride route 45X to Githurai             29 min  KSh 150

  2. KSh 110, 63 min, no changes, 16 min on foot, arriving at 09:03 (fewest changes)
     08:00  Walk to Kencom                          9 min
     08:09  Walk to Odeon                           7 min
     08:16  Wait for route 45                       3 min
     08:19  Ride route 45 to Githurai              44 min  KSh 110

  3. KSh 100, 89 min, no changes, 16 min on foot, arriving at 09:29 (fewest changes)
     08:00  Walk to Kencom                          9 min
     08:09  Walk to Odeon                           7 min
     08:16  Wait for the fare to drop              44 min
     09:00  Ride route 45X to Githurai             29 min  KSh 100

  4. KSh 90, 91 min, 1 change, 6 min on foot, arriving at 09:31
     08:00  Walk to Bus Station                     6 min
     08:06  Wait for route 9                        4 min
     08:10  Ride route 9 to Pangani                17 min  KSh 50
     08:27  Wait for the fare to drop              33 min
     09:00  Ride route 45 to Githurai              31 min  KSh 40

  5. KSh 80, 97 min, 1 change, 6 min on foot, arriving at 09:37 (cheapest)
     08:00  Walk to Bus Station                     6 min
     08:06  Wait for route 9                        4 min
     08:10  Ride route 9 to Ngara                  11 min  KSh 30
     08:21  Wait for the fare to drop              39 min
     09:00  Ride route 45 to Githurai              37 min  KSh 50

  Drop --close and raise --spare and --show to see 2 more journeys.

  """

test "a place that --close frees goes to the next in line" with scenarios {
  with_tool(() => {
    expect run_command("plan railways githurai --at 08:00 --close 5")
      == CommandResult { stdout: githurai_menu }
  })
}

const close_deadline_menu = """
  City Stadium to Kencom, arriving by 08:00, walking at most 30 min

  1. KSh 60, 22 min, no changes, no walking, leaving at 07:38, arriving at 08:00 (leaves latest)
     07:38  Wait for route 34                       9 min
     07:47  Ride route 34 to Kencom                13 min  KSh 60

  2. KSh 30, 35 min, no changes, 23 min on foot, leaving at 07:25, arriving at 08:00 (cheapest)
     07:25  Wait for route 60                       5 min
     07:30  Ride route 60 to Gikomba                7 min  KSh 30
     07:37  Walk to Bus Station                    17 min
     07:54  Walk to Kencom                          6 min

  Drop --close and raise --spare to see 2 more journeys.

  """

test "with --by, --close compares leaving times" with scenarios {
  with_tool(() => {
    expect run_command("plan 'city stadium' kencom --by 08:00 --close 5")
      == CommandResult { stdout: close_deadline_menu }
  })
}

const thinned_menu = """
  Bomas to Kencom, leaving at 08:30, walking at most 30 min

  1. KSh 120, 44 min, no changes, 9 min on foot, arriving at 09:14 (fastest)
     08:30  Wait for route 125                      6 min
     08:36  Ride route 125 to Railways             29 min  KSh 120
     09:05  Walk to Kencom                          9 min

  2. KSh 70, 68 min, no changes, 9 min on foot, arriving at 09:38 (cheapest)
     08:30  Wait for the fare to drop              30 min
     09:00  Ride route 125 to Railways             29 min  KSh 70
     09:29  Walk to Kencom                          9 min

  Drop --close to see 1 more journey.

  """

test "--close keeps the first journey, even if it has a close rival" with scenarios {
  with_tool(() => {
    for option in ["", "--walk 30", "--by 12:40"] {
      trip = "plan 'bus station' 'city stadium' --at 12:00 {option}"
      whole = run_command(trip)
      expect whole.stdout.contains("1. KSh 30, 20 min")
        and whole.stdout.contains("2. KSh 20, 28 min")
      expect run_command("{trip} --close 8") == whole
    }
  })
}

test "--close keeps the first journey, whatever --walk is" with scenarios {
  with_tool(() => {
    trip = "plan kibera westlands --at 12:00 --close 11"
    printed = run_command("{trip} --walk 9").stdout
    expect printed.contains("\n1. KSh 130, 83 min") and printed.contains("\n2. KSh 120, 94 min")
    expect printed.ends_with("\n\nRaise --walk to arrive 25 min sooner.\n")
    expect printed == run_command("plan kibera westlands --at 12:00 --walk 9").stdout

    expect run_command("{trip} --walk 999").stdout.contains("\n1. KSh 70, 58 min")
  })
}

const nyayo_menu = """
  Nyayo Stadium to Kangemi, leaving at 18:50, walking at most 5 min

  1. KSh 170, 71 min, 3 changes, no walking, arriving at 20:01
     18:50  Wait for route 33                       4 min
     18:54  Ride route 33 to Bus Station           11 min  KSh 50
     19:05  Wait for route 9                        4 min
     19:09  Ride route 9 to Ngara                  11 min  KSh 30
     19:20  Wait for route 45                       3 min
     19:23  Ride route 45 to Odeon                  7 min  KSh 40
     19:30  Wait for route 23                       3 min
     19:33  Ride route 23 to Kangemi               28 min  KSh 50

  Drop --close and raise --spare and --show to see 6 more journeys.

  Raise --walk to arrive 12 min sooner.

  """

test "--close keeps the only place for the first journey" with scenarios {
  with_tool(() => {
    expect run_command("plan 'nyayo stadium' kangemi --at 18:50 --walk 5 --show 1 --close 15")
      == CommandResult { stdout: nyayo_menu }
  })
}

test "--close keeps the fastest journey within --walk, and the advice on walking" with scenarios {
  with_tool(() => {
    printed = run_command("plan eastleigh 'museum hill' --at 18:50 --walk 10 --close 8").stdout
    expect printed.lines().filter(line => not line.is_empty() and not line.starts_with(" ")) == [
      "Eastleigh to Museum Hill, leaving at 18:50, walking at most 10 min",
      "1. KSh 140, 39 min, 2 changes, no walking, arriving at 19:29 (fastest)",
      "2. KSh 90, 63 min, 2 changes, no walking, arriving at 19:53",
      "3. KSh 80, 75 min, 2 changes, no walking, arriving at 20:05 (cheapest)",
      "Drop --close and raise --show to see 3 more journeys.",
      "Raise --walk to arrive 6 min sooner.",
    ]
  })
}

const latest_start_menu = """
  Bomas to Kangemi, arriving by 07:30, walking at most 10 min

  1. KSh 130, 84 min, 2 changes, no walking, leaving at 06:06, arriving at 07:30 (leaves latest)
     06:06  Wait for route 24                      12 min
     06:18  Ride route 24 to Karen                 15 min  KSh 30
     06:33  Wait for route 111                      5 min
     06:38  Ride route 111 to Dagoretti Corner     16 min  KSh 70
     06:54  Wait for route 102                     11 min
     07:05  Ride route 102 to Kangemi              25 min  KSh 30

  2. KSh 100, 84 min, 2 changes, no walking, leaving at 05:57, arriving at 07:21 (cheapest)
     05:57  Wait for route 24                      12 min
     06:09  Ride route 24 to Karen                 15 min  KSh 30
     06:24  Wait for route 111                      5 min
     06:29  Ride route 111 to Dagoretti Corner     16 min  KSh 40
     06:45  Wait for route 102                     11 min
     06:56  Ride route 102 to Kangemi              25 min  KSh 30

  Raise --walk to leave 2 min later.

  """

test "--close keeps the journey that leaves latest, and doesn't count it" with scenarios {
  with_tool(() => {
    expect run_command("plan bomas kangemi --by 07:30 --walk 10 --close 10")
      == CommandResult { stdout: latest_start_menu }
  })
}

const parklands_menu = """
  Umoja to Parklands, arriving by 09:39, walking at most 15 min

  1. KSh 130, 81 min, 3 changes, no walking, leaving at 08:18, arriving at 09:39 (leaves latest)
     08:18  Wait for route 60                       5 min
     08:23  Ride route 60 to Gikomba               33 min  KSh 60
     08:56  Wait for route 58                       4 min
     09:00  Ride route 58 to Bus Station            9 min  KSh 20
     09:09  Wait for route 9                        4 min
     09:13  Ride route 9 to Ngara                  11 min  KSh 20
     09:24  Wait for route 11                       7 min
     09:31  Ride route 11 to Parklands              8 min  KSh 30

  2. KSh 140, 81 min, 2 changes, 7 min on foot, leaving at 08:18, arriving at 09:39 (leaves latest, fewest changes)
     08:18  Wait for route 60                       5 min
     08:23  Ride route 60 to Donholm                8 min  KSh 30
     08:31  Wait for route 34                       9 min
     08:40  Ride route 34 to Kencom                30 min  KSh 70
     09:10  Walk to Odeon                           7 min
     09:17  Wait for route 11                       7 min
     09:24  Ride route 11 to Parklands             15 min  KSh 40

  3. KSh 120, 89 min, 3 changes, 15 min on foot, leaving at 08:10, arriving at 09:39 (cheapest)
     08:10  Wait for route 60                       5 min
     08:15  Ride route 60 to City Stadium          26 min  KSh 50
     08:41  Walk to Gikomba                        15 min
     08:56  Wait for route 58                       4 min
     09:00  Ride route 58 to Bus Station            9 min  KSh 20
     09:09  Wait for route 9                        4 min
     09:13  Ride route 9 to Ngara                  11 min  KSh 20
     09:24  Wait for route 11                       7 min
     09:31  Ride route 11 to Parklands              8 min  KSh 30

  Raise --spare and --show to see 4 more journeys.

  """

test "--close keeps the cheaper of two journeys that leave latest" with scenarios {
  with_tool(() => {
    trip = "plan umoja parklands --by 09:39 --walk 15 --close 8"
    expect run_command("{trip} --show 1").stdout.contains("\n1. KSh 130, 81 min")
    expect run_command(trip) == CommandResult { stdout: parklands_menu }
  })
}
