test "legs add up, and only a second ride is a change" {
  walked = Journey.starting_at(0).then(Leg { to: 1, moving: 10 })
  ridden = walked.then(Leg { route: "46", to: 2, wait: 5, moving: 20, fare: 50 })
  changed = ridden.then(Leg { route: "9", to: 3, pause: 7, wait: 4, moving: 6, fare: 30 })
  expect (changed.stop, changed.fare, changed.minutes) == (3, 80, 52)
  expect (walked.changes(), ridden.changes(), changed.changes()) == (0, 0, 1)
}

test "the minutes on foot are those of the walks, and not of waits or rides" {
  ridden = Journey.starting_at(0).then(Leg { route: "46", to: 1, wait: 5, moving: 20, fare: 50 })
  walked = ridden.then(Leg { to: 2, moving: 10 }).then(Leg { to: 3, pause: 2, moving: 7 })
  expect (ridden.walking, walked.walking) == (0, 17)
}
