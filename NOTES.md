# Notes

## Open questions
- The old Go module wasn't supplied, so matatu/ was written from SPEC.md's description of it. Is there a real one to use in its place?
- Is waiting for rush hour to end a way to save that the menu should offer? It's taken to be one. Without it, an early arrival at a stop could be worse than a late one, and the cheapest journeys would ride or walk in circles to pass the time. Any saving counts, so `plan uthiru kileleshwa --at 18:05` offers to arrive 45 minutes later to save KSh 10.
- Should there be a limit on walking? SPEC.md speaks of ten minutes, but only `--spare` limits it. The cheapest journey of `plan westlands umoja --at 23:01` has 94 minutes on foot, around midnight. The alternative is an option for the most minutes of walking, which the old search doesn't have.
- Should a label compare a journey with those that aren't listed? It doesn't, so `plan ruaka rongai --at 06:25` calls KSh 240 the cheapest, though KSh 150 takes 76 minutes more. With `--show 2`, "fewest changes" can even miss a journey within `--spare`. The alternative is to label only the best of all.

## Rules that must always hold
1. With the same limit on rides, the fastest journey on my menu takes exactly as long as the old planner's.
2. No journey on my menu is beaten by another on fare, time and changes together.
3. Each total equals the sum of its legs.
4. I can really make each journey, within my limit on rides, and the old module prices and times it just as it's shown.
5. The search misses no bargain: however I could make the trip, it finds a journey that's no dearer, no slower and has no more changes.

## Other rules
- Routes run all day in both directions, with the same waits and ride times, and every day has the same rush hours.
- A ride's fare is set by the minute of boarding, after the wait. Boarding at 06:30 pays the rush fare, and boarding at 09:00 doesn't.
- No ride is free, and no rush fare is below the usual one. The search relies on both, so a network that breaks either stops the program as it's loaded.
- A rush hour has to end by 23:59. One that runs to midnight or past it also stops the program as the network is loaded.
- Walking is free and isn't a change. A journey may start or end with a walk, take several in a row, or be only walking, which is all that `--rides 0` allows.
- Of journeys that tie on fare, time and changes, only one is listed.
- Among the journeys within `--spare`, places on the menu go to the fastest, the cheapest, the one with fewest changes, and then the best value, counting a minute as 2 shillings. Of those with fewest changes, the faster gets that place. Of two that are equal value, either may get the last.
- The menu is printed fastest first. Its labels, such as "cheapest", compare only the listed journeys, and one that would fit them all is left off.
- If unbeaten journeys are left out, the menu's last line counts them, and names just the options that have to be raised to list them all: `--spare`, `--show` or both.
- A stop's name is matched whole, in any case. A trip from a stop to itself is one free journey with no legs.
- Seconds in `--at` are ignored, and a time after midnight is shown without a day.
