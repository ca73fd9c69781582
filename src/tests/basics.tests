// Plain menus, their fares, and the list of stops.
import server/scenarios { CommandResult, run_command }
import /src/main { with_tool }
import /src/old_planner { OldPlanner }

const kibera_menu = """
  Kibera to Westlands, leaving at 12:00, walking at most 34 min

  1. KSh 70, 58 min, 1 change, 10 min on foot, arriving at 12:58 (fastest)
     12:00  Wait for route 8                        5 min
     12:05  Ride route 8 to Prestige               10 min  KSh 30
     12:15  Walk to Yaya                           10 min
     12:25  Wait for route 118                     13 min
     12:38  Ride route 118 to Westlands            20 min  KSh 40

  2. KSh 40, 67 min, no changes, 34 min on foot, arriving at 13:07 (cheapest, fewest changes)
     12:00  Walk to Prestige                       24 min
     12:24  Walk to Yaya                           10 min
     12:34  Wait for route 118                     13 min
     12:47  Ride route 118 to Westlands            20 min  KSh 40

  """

test "a walk saves a second fare" with scenarios {
  with_tool(() => {
    expect run_command("plan kibera westlands --at 12:00 --walk 34")
      == CommandResult { stdout: kibera_menu }
  })
}

test "seconds in --at are ignored" with scenarios {
  with_tool(() => {
    expect run_command("plan kibera westlands --at 12:00:59 --walk 34").stdout == kibera_menu
  })
}

test "fares rise from 06:30 to 09:00 and from 16:30 to 19:30" with scenarios {
  expect OldPlanner.nairobi().network().rush_hours.map(rush => (Int(rush.start), Int(rush.end)))
    == [(6 * 60 + 30, 9 * 60), (16 * 60 + 30, 19 * 60 + 30)]

  // The traveler boards 8 minutes after leaving.
  with_tool(() => {
    for (at, boards, fare) in [
      ("06:21", "06:29", 80),
      ("06:22", "06:30", 120),
      ("08:51", "08:59", 120),
      ("08:52", "09:00", 80),
      ("16:21", "16:29", 80),
      ("16:22", "16:30", 120),
      ("19:21", "19:29", 120),
      ("19:22", "19:30", 80),
    ] {
      printed = run_command("plan odeon roysambu --at {at} --show 1").stdout
      expect printed.contains(
        "{boards}  Ride route 45X to Roysambu             22 min  KSh {fare}\n"
      )
    }
  })
}

const fare_drop_menu = """
  Odeon to Roysambu, leaving at 19:21, walking at most 30 min

  1. KSh 120, 30 min, no changes, no walking, arriving at 19:51 (fastest)
     19:21  Wait for route 45X                      8 min
     19:29  Ride route 45X to Roysambu             22 min  KSh 120

  2. KSh 80, 31 min, no changes, no walking, arriving at 19:52
     19:21  Wait for the fare to drop               9 min
     19:30  Ride route 45X to Roysambu             22 min  KSh 80

  3. KSh 50, 45 min, no changes, no walking, arriving at 20:06
     19:21  Wait for the fare to drop               9 min
     19:30  Ride route 45 to Roysambu              36 min  KSh 50

  4. KSh 40, 47 min, no changes, 15 min on foot, arriving at 20:08 (cheapest)
     19:21  Walk to Ngara                          15 min
     19:36  Wait for route 45                       3 min
     19:39  Ride route 45 to Roysambu              29 min  KSh 40

  """

test "waiting for the fare to drop is offered, even if that's just a minute more" with scenarios {
  with_tool(() => {
    expect run_command("plan Odeon Roysambu --at 19:21") == CommandResult { stdout: fare_drop_menu }
  })
}

test "a trip to the same stop is free" with scenarios {
  with_tool(() => {
    expect run_command("plan 'bus station' 'BUS STATION' --at 23:59") == CommandResult {
      stdout: "Bus Station to Bus Station, leaving at 23:59, walking at most 30 min\n\n"
        + "1. KSh 0, 0 min, no changes, no walking, arriving at 23:59\n",
    }
  })
}

const stop_names: List<Text> = [
  "Airport", "Allsops", "Bomas", "Buruburu", "Bus Station", "Cabanas", "City Stadium",
  "Dagoretti Corner", "Donholm", "Eastleigh", "Embakasi", "Gigiri", "Gikomba", "Githurai",
  "Hurlingham", "Kangemi", "Karen", "Kariobangi", "Kawangware", "Kayole", "Kencom",
  "Kenyatta Hospital", "Kibera", "Kileleshwa", "Langata", "Lavington", "Museum Hill", "Ngara",
  "Nyayo Stadium", "Odeon", "Pangani", "Parklands", "Pipeline", "Prestige", "Railways", "Rongai",
  "Roysambu", "Ruaka", "South B", "Umoja", "Uthiru", "Westlands", "Wilson", "Yaya",
]

test "the stops are listed in order" with scenarios {
  with_tool(() => {
    expect run_command("stops") == CommandResult { stdout: stop_names.join("\n") + "\n" }
  })
}
