// The runs that print no menu, since there is no journey or the command line is wrong.
import server/scenarios { CommandResult, run_command }
import /src/main { with_tool }

test "no journey exits with 1, and a wrong command line with 2" with scenarios {
  with_tool(() => {
    expect run_command("plan karen ruaka --rides 1") == CommandResult {
      exit_code: 1,
      stderr: "cheaper-ways: there's no journey within --rides 1\n",
    }

    expect run_command("plan karen mombasa") == CommandResult {
      exit_code: 2,
      stderr: "cheaper-ways: no stop is named mombasa. Try `cheaper-ways stops`\n",
    }

    for option in ["--rides -1", "--spare -1", "--show 0", "--at 24:00"] {
      expect run_command("plan karen ruaka {option}").exit_code == 2
    }
  })
}

test "the message for no journey only names --walk if more walking would help" with scenarios {
  with_tool(() => {
    expect run_command("plan westlands kencom --at 10:00 --rides 0 --walk 51") == CommandResult {
      exit_code: 1,
      stderr: "cheaper-ways: there's no journey within --rides 0 and --walk 51\n",
    }

    expect run_command("plan karen ruaka --rides 1 --walk 0") == CommandResult {
      exit_code: 1,
      stderr: "cheaper-ways: there's no journey within --rides 1\n",
    }
  })
}

test "if there's no journey at any hour, the deadline isn't blamed" with scenarios {
  with_tool(() => {
    for trip in ["karen ruaka --rides 1", "westlands kencom --rides 0 --walk 51"] {
      refused = run_command("plan {trip} --at 10:00")
      expect refused.exit_code == 1
      expect run_command("plan {trip} --by 10:00") == refused
      expect run_command("plan {trip} --by 10:00 --at 09:59") == refused
    }
  })
}

test "--walk is named for no journey even if no walking would meet the deadline" with scenarios {
  with_tool(() => {
    for (walk, rest) in [
      (6, "within --rides 2 and --walk 6"),
      (9999, "by 19:07: the earliest arrives at 19:51"),
    ] {
      expect run_command("plan ruaka buruburu --at 18:14 --by 19:07 --rides 2 --walk {walk}")
        == CommandResult { exit_code: 1, stderr: "cheaper-ways: there's no journey {rest}\n" }
    }
  })
}

test "if --at is too late, the message gives the earliest arrival" with scenarios {
  with_tool(() => {
    for (trip, rest) in [
      ("kawangware kencom --by 08:30 --at 07:47", "08:30: the earliest arrives at 08:31"),
      ("kawangware kencom --by 23:50 --at 23:50", "23:50: the earliest arrives at 00:34"),
      ("kibera westlands --by 13:00 --at 12:03 --walk 9", "13:00: the earliest arrives at 13:26"),
      (
        "kibera westlands --by 13:00 --at 12:02 --walk 9",
        "13:00: the earliest arrives at 13:25. Raise --walk to be in time",
      ),
    ] {
      expect run_command("plan {trip}")
        == CommandResult { exit_code: 1, stderr: "cheaper-ways: there's no journey by {rest}\n" }
    }

    expect run_command("plan kawangware kencom --by 08:30 --at 07:46").exit_code == 0
  })
}

test "a stop's name is only matched whole" with scenarios {
  with_tool(() => {
    expect run_command("plan bus Karen --at 12:00") == CommandResult {
      exit_code: 2,
      stderr: "cheaper-ways: no stop is named bus. Try `cheaper-ways stops`\n",
    }

    for name in ["bus", "station", "kiberas", ""] {
      expect run_command("plan '{name}' karen").exit_code == 2
    }
  })
}

test "--walk has to be a whole number, 0 or more" with scenarios {
  with_tool(() => {
    for minutes in ["-1", "1.5", "ten", "10m", "''", ""] {
      refused = run_command("plan kibera westlands --at 12:00 --walk {minutes}")
      expect refused.exit_code == 2 and refused.stdout == "" and refused.stderr.contains("--walk")
    }
  })
}

test "--by is refused as --at is" with scenarios {
  with_tool(() => {
    trip = "plan kawangware kencom"
    for clock in ["24:00", "7:30", "07:60", "noon", "''", ""] {
      message = run_command("{trip} --at {clock}").stderr.replace("--at", "--by")
      expect run_command("{trip} --by {clock}") == CommandResult { exit_code: 2, stderr: message }
    }
  })
}

test "--close is written and refused as --spare is" with scenarios {
  with_tool(() => {
    trip = "plan bomas kencom --at 08:30"
    expect run_command("{trip} --close 0") == run_command(trip)

    for minutes in ["-1", "1.5", "ten", "10m", "9223372036854775808", "''", ""] {
      message = run_command("{trip} --spare {minutes}").stderr.replace("--spare", "--close")
      expect message.contains("--close")
      expect run_command("{trip} --close {minutes}")
        == CommandResult { exit_code: 2, stderr: message }
    }
  })
}
