# Notes

## Open questions
None.

## Rules that must always hold
A journey's time is its minutes. With `--by`, it runs from leaving until the deadline, however early the journey arrives, so "faster" means leaving later, here and below.

1. With the same limit on rides, and without `--walk`, the fastest journey on my menu takes exactly as long as the old planner's. With `--walk`, the two differ by just the minutes that the menu says I'd gain, and by none if it says nothing.
2. No journey on my menu is beaten by another on fare, time and changes together.
3. Each total equals the sum of its legs.
4. I can really make each journey, within my limit on rides, and the old module prices and times it just as it's shown, from its own leaving time.
5. The search misses no bargain within my limits: however I could make the trip within `--rides`, the limit on walking and any deadline, it finds a journey within them that's no dearer, no slower and has no more changes.
6. No journey on my menu walks more than the limit, and its minutes on foot are the sum of its walks.
7. With `--by`, every journey on my menu arrives by the deadline, and leaves no earlier than any `--at`.
8. `--close` only ever leaves out a journey for a cheaper one that has no more changes and is at most that many minutes slower.
9. `--close` never costs me money: whatever `--show` is, my menu's cheapest fare is the same as without it.
10. Without `--close`, or with `--close 0`, no journey is left out for being close to another.
11. My first journey is the same with `--close` as without it, and so is what the menu says I'd gain by walking more.
12. If I do all that the line about more journeys says, raising each option far enough, I get exactly that many more journeys. If I skip any part of it, I get fewer.

## Other rules
- Routes run all day in both directions, with the same waits and ride times, and every day has the same rush hours.
- A ride's fare is set by the minute of boarding, after the wait. Boarding at 06:30 pays the rush fare, and boarding at 09:00 doesn't.
- No ride is free, and no rush fare is below the usual one. The search relies on both, so a network that breaks either stops the program as it's loaded.
- A rush hour has to end by 23:59. One that runs to midnight or past it also stops the program as the network is loaded.
- Walking is free and isn't a change. A journey may start or end with a walk, take several in a row, or be only walking, which is all that `--rides 0` allows.
- The limit on walking is for a whole journey, and exactly that many minutes are allowed. Without `--walk` it's 30, or if every fastest journey within `--rides` walks more, the least that one of them walks.
- The menu is chosen as if journeys over that limit didn't exist. They beat nothing, `--spare` counts from the fastest within the limit, and the advice on `--spare` and `--show` doesn't count them.
- Less walking doesn't save a journey that's beaten on fare, time and changes. Of those that tie on all three, only one is listed, and it's one that walks least. With `--by`, it's one of those that arrives first.
- Waiting for rush hour to end is offered, however little it saves. With `--by`, so is leaving earlier, and there's no limit on how much earlier but `--at`.
- With both `--at` and `--by`, the deadline is the first such time at or after `--at`, so if they're the same minute, there's no time to travel. Journeys that leave before `--at` beat nothing, and the advice doesn't count them.
- `--close` leaves out a journey if another costs less, has no more changes and is at most that many minutes slower. The other has to be unbeaten, and within `--rides`, the limit on walking, `--spare` and any `--at`. It counts even if it's itself left out, by `--close` or for lack of a place.
- The journey that comes first always stays, and doesn't count as left out by `--close`. It's the fastest within my limits, or the cheapest of several that are as fast. Any other that's just as fast gets no such favor.
- Among the journeys within `--spare` that `--close` leaves, places on the menu go to the fastest, the cheapest, the one with fewest changes, and then the best value, counting a minute as 2 shillings. Of those with fewest changes, the faster gets that place. Of two that are equal value, either may get the last.
- The menu is printed fastest first. Its labels, such as "cheapest", compare only the listed journeys, and one that would fit them all is left off.
- If unbeaten journeys are left out, a line below the journeys counts them, and names just what has to change to list them all. It begins with "Drop --close" just when `--close` would leave one out if there were no limit on `--spare`, even one that wouldn't have had a place. It says to raise `--spare`, `--show` or both just when it would without `--close`.
- If the limit on walking rules out every fastest journey, the menu's last line says how much sooner the old planner's fastest arrives than the first that's listed, or with `--by`, how much later it leaves.
- "No journey within" names `--walk` just when more walking would give one at some hour, whether or not it would meet the deadline. A message blames the deadline only if there's a journey within `--rides` and the limit on walking, and then gives the earliest arrival within both, leaving at `--at`.
- A stop's name is matched whole, in any case. A trip from a stop to itself is one free journey with no legs, which leaves at the deadline if there is one.
- Seconds in `--at` and `--by` are ignored, even in telling which is earlier. A time on another day is shown without a day, except for the heading's deadline.
