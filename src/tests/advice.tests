// The lines below a menu, which say how to see more journeys or a faster one.
import server/scenarios { CommandResult, run_command }
import /src/main { with_tool }

test "the last line names just the options that have to be raised" with scenarios {
  with_tool(() => {
    // Five journeys fill this menu, and the other two take too long.
    for (options, last_line) in [
      ("", "Raise --spare and --show to see 2 more journeys."),
      ("--show 7", "Raise --spare to see 2 more journeys."),
      ("--spare 144", "Raise --show to see 2 more journeys."),
      ("--spare 143 --show 7", "Raise --spare to see 1 more journey."),
      ("--spare 144 --show 6", "Raise --show to see 1 more journey."),
    ] {
      printed = run_command("plan railways embakasi --at 06:28 --walk 999 {options}").stdout
      expect printed.lines().last() == last_line
    }

    whole = run_command("plan railways embakasi --at 06:28 --walk 999 --spare 144 --show 7").stdout
    expect whole.contains("\n7. KSh 50, 202 min") and not whole.contains("Raise")
  })
}

const eastleigh_menu = """
  Kawangware to Eastleigh, leaving at 08:10, walking at most 30 min

  1. KSh 130, 80 min, 1 change, 6 min on foot, arriving at 09:30 (fastest, fewest changes)
     08:10  Wait for route 46                       5 min
     08:15  Ride route 46 to Kencom                39 min  KSh 90
     08:54  Walk to Bus Station                     6 min
     09:00  Wait for route 9                        4 min
     09:04  Ride route 9 to Eastleigh              26 min  KSh 40

  2. KSh 120, 82 min, 2 changes, 14 min on foot, arriving at 09:32
     08:10  Wait for route 102                     11 min
     08:21  Ride route 102 to Kangemi              14 min  KSh 20
     08:35  Wait for route 23                       3 min
     08:38  Ride route 23 to Museum Hill           21 min  KSh 70
     08:59  Walk to Ngara                          14 min
     09:13  Wait for route 9                        4 min
     09:17  Ride route 9 to Eastleigh              15 min  KSh 30

  3. KSh 120, 85 min, 1 change, 22 min on foot, arriving at 09:35 (fewest changes)
     08:10  Wait for route 46                       5 min
     08:15  Ride route 46 to Kencom                39 min  KSh 90
     08:54  Walk to Odeon                           7 min
     09:01  Walk to Ngara                          15 min
     09:16  Wait for route 9                        4 min
     09:20  Ride route 9 to Eastleigh              15 min  KSh 30

  4. KSh 100, 92 min, 2 changes, 30 min on foot, arriving at 09:42
     08:10  Wait for route 102                     11 min
     08:21  Ride route 102 to Kangemi              14 min  KSh 20
     08:35  Wait for route 23                       3 min
     08:38  Ride route 23 to Westlands             15 min  KSh 50
     08:53  Walk to Museum Hill                    16 min
     09:09  Walk to Ngara                          14 min
     09:23  Wait for route 9                        4 min
     09:27  Ride route 9 to Eastleigh              15 min  KSh 30

  5. KSh 80, 114 min, 2 changes, 30 min on foot, arriving at 10:04 (cheapest)
     08:10  Wait for route 102                     11 min
     08:21  Ride route 102 to Kangemi              14 min  KSh 20
     08:35  Wait for the fare to drop              25 min
     09:00  Ride route 23 to Westlands             15 min  KSh 30
     09:15  Walk to Museum Hill                    16 min
     09:31  Walk to Ngara                          14 min
     09:45  Wait for route 9                        4 min
     09:49  Ride route 9 to Eastleigh              15 min  KSh 30

  Raise --spare and --show to see 3 more journeys.

  """

test "the advice only counts journeys within the limit on walking" with scenarios {
  with_tool(() => {
    expect run_command("plan kawangware eastleigh --at 08:10")
      == CommandResult { stdout: eastleigh_menu }
  })
}

const late_start_menu = """
  Kawangware to Kencom, leaving at 06:25 or later, arriving by 07:30, walking at most 30 min

  1. KSh 90, 44 min, no changes, no walking, leaving at 06:46, arriving at 07:30
     06:46  Wait for route 46                       5 min
     06:51  Ride route 46 to Kencom                39 min  KSh 90

  """

test "journeys that leave before --at don't exist, even for the advice" with scenarios {
  with_tool(() => {
    expect run_command("plan kawangware kencom --by 07:30 --at 06:25")
      == CommandResult { stdout: late_start_menu }
  })
}

test "a cheaper journey beyond the limit on walking goes unmentioned" with scenarios {
  with_tool(() => {
    printed = run_command("plan kibera westlands --at 12:00").stdout
    expect printed.contains("\n1. KSh 70, 58 min")
    expect not printed.contains("\n2. ") and not printed.contains("--walk")
  })
}

const roysambu_menu = """
  Kencom to Roysambu, leaving at 08:30, walking at most 30 min

  1. KSh 120, 37 min, no changes, 7 min on foot, arriving at 09:07 (fastest)
     08:30  Walk to Odeon                           7 min
     08:37  Wait for route 45X                      8 min
     08:45  Ride route 45X to Roysambu             22 min  KSh 120

  2. KSh 90, 46 min, no changes, 7 min on foot, arriving at 09:16
     08:30  Walk to Odeon                           7 min
     08:37  Wait for route 45                       3 min
     08:40  Ride route 45 to Roysambu              36 min  KSh 90

  3. KSh 80, 52 min, no changes, 7 min on foot, arriving at 09:22
     08:30  Walk to Odeon                           7 min
     08:37  Wait for the fare to drop              23 min
     09:00  Ride route 45X to Roysambu             22 min  KSh 80

  4. KSh 40, 59 min, no changes, 22 min on foot, arriving at 09:29 (cheapest)
     08:30  Walk to Odeon                           7 min
     08:37  Walk to Ngara                          15 min
     08:52  Wait for the fare to drop               8 min
     09:00  Ride route 45 to Roysambu              29 min  KSh 40

  Drop --close and raise --show to see 2 more journeys.

  """

test "the advice names --show just when it would without --close" with scenarios {
  with_tool(() => {
    expect run_command("plan kencom roysambu --at 08:30 --close 5")
      == CommandResult { stdout: roysambu_menu }
  })
}

const yaya_menu = """
  Kangemi to Yaya, leaving at 07:44, walking at most 30 min

  1. KSh 80, 51 min, 1 change, no walking, arriving at 08:35 (fastest)
     07:44  Wait for route 102                     11 min
     07:55  Ride route 102 to Kawangware           14 min  KSh 20
     08:09  Wait for route 46                       5 min
     08:14  Ride route 46 to Yaya                  21 min  KSh 60

  2. KSh 70, 96 min, 1 change, 10 min on foot, arriving at 09:20 (cheapest)
     07:44  Wait for route 102                     11 min
     07:55  Ride route 102 to Dagoretti Corner     25 min  KSh 30
     08:20  Wait for the fare to drop              40 min
     09:00  Ride route 111 to Prestige             10 min  KSh 40
     09:10  Walk to Yaya                           10 min

  Drop --close and raise --spare to see 1 more journey.

  """

test "the advice names --close if raising --spare would bring a close call" with scenarios {
  with_tool(() => {
    trip = "plan kangemi yaya --at 07:44"
    expect run_command("{trip} --close 5") == CommandResult { stdout: yaya_menu }
    expect not run_command("{trip} --close 5 --spare 999").stdout.contains("\n3. ")
    expect run_command("{trip} --spare 999").stdout.contains("\n3. ")
  })
}

const lavington_journey = """
  Railways to Lavington, arriving by 08:30, walking at most 30 min

  1. KSh 80, 42 min, no changes, 9 min on foot, leaving at 07:48, arriving at 08:30
     07:48  Walk to Kencom                          9 min
     07:57  Wait for route 46                       5 min
     08:02  Ride route 46 to Lavington             28 min  KSh 80
  """

test "the advice only names --close if it's enough to leave a journey out" with scenarios {
  with_tool(() => {
    for (close, advice) in [(3, "Raise --spare"), (4, "Drop --close and raise --spare")] {
      expect run_command("plan railways lavington --by 08:30 --close {close}")
        == CommandResult { stdout: "{lavington_journey}\n\n{advice} to see 2 more journeys.\n" }
    }
  })
}

const short_walk_menu = """
  Kibera to Westlands, leaving at 12:00, walking at most 9 min

  1. KSh 130, 83 min, 3 changes, 6 min on foot, arriving at 13:23
     12:00  Wait for route 8                        5 min
     12:05  Ride route 8 to Railways               31 min  KSh 50
     12:36  Walk to Bus Station                     6 min
     12:42  Wait for route 9                        4 min
     12:46  Ride route 9 to Ngara                  11 min  KSh 20
     12:57  Wait for route 45                       3 min
     13:00  Ride route 45 to Odeon                  7 min  KSh 20
     13:07  Wait for route 23                       3 min
     13:10  Ride route 23 to Westlands             13 min  KSh 40

  Raise --spare to see 1 more journey.

  Raise --walk to arrive 25 min sooner.

  """

test "if the limit rules out every fastest journey, the menu says what that costs" with scenarios {
  with_tool(() => {
    trip = "plan kibera westlands --at 12:00"
    expect run_command("{trip} --walk 9 --spare 0") == CommandResult { stdout: short_walk_menu }
    expect run_command("{trip} --walk 9").stdout
      .ends_with("\n\nRaise --walk to arrive 25 min sooner.\n")
    expect not run_command("{trip} --walk 10").stdout.contains("Raise --walk")
  })
}
