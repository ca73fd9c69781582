# Notes

## Rules that must always hold
A journey's time is its minutes. With `--by`, it runs from leaving until the deadline, however early the journey arrives, so "faster" means leaving later, here and below.

1. With the same limit on rides, and without `--walk`, the fastest journey on my menu takes exactly as long as the old planner's. With `--walk`, the two differ by just the minutes that the menu says I'd gain, and by none if it says nothing.
2. No journey on my menu is beaten by another on fare, time and changes together.
3. Each total equals the sum of its legs, and the minutes on foot are the sum of the walks.
4. I can really make each journey, and the old module prices and times it just as it's shown, from its own leaving time.
5. Every journey on my menu keeps to my limits on rides and walking. With `--by`, it arrives by the deadline, and leaves no earlier than any `--at`.
6. The search misses no bargain: however I could make the trip within those limits, it finds a journey within them that's no dearer, no slower and has no more changes.
7. `--close` only ever leaves out a journey for a cheaper one that has no more changes and is at most that many minutes slower. Without it, or at 0, none is left out for being close to another.
8. `--close` never costs me money: whatever `--show` is, my menu's cheapest fare is the same as without it.
9. My first journey is the fastest within my limits, or the cheapest of several that are as fast. It's the same with `--close` as without it, and so is what the menu says I'd gain by walking more. It never counts as left out by `--close`, but any other that's just as fast gets no such favor.
10. If unbeaten journeys are left out, a line below the journeys counts them. If I do all that it says, raising each option far enough, I get exactly that many more, and if I skip any part, I get fewer. It begins with "Drop --close" just when `--close` would leave one out if there were no limit on `--spare`, even one that wouldn't have had a place. It says to raise `--spare`, `--show` or both just when it would without `--close`.

## Other rules
- Routes run all day in both directions, with the same waits and ride times, and every day has the same rush hours.
- A ride's fare is set by the minute of boarding, after the wait. Boarding at 06:30 pays the rush fare, and boarding at 09:00 doesn't.
- The program stops as it loads a network that has a free ride, a rush fare below the usual one, a rush hour that doesn't end by 23:59, or a ride or walk to a stop that doesn't exist. The search relies on there being none.
- Walking is free and isn't a change. A journey may start or end with a walk, take several in a row, or be only walking, which is all that `--rides 0` allows.
- A journey may walk exactly as many minutes as the limit. One that walks more, or leaves before `--at`, beats nothing, and the line about more journeys doesn't count it.
- Less walking doesn't save a journey that's beaten on fare, time and changes. Of those that tie on all three, only one is listed.
- Waiting for rush hour to end is offered, however little it saves. With `--by`, so is leaving earlier, and there's no limit on how much earlier but `--at`.
- If `--at` and `--by` are the same minute, there's no time to travel.
- For `--close`, the cheaper journey has to be unbeaten. It counts even if it's itself left out, by `--close` or for lack of a place.
- Of the journeys with fewest changes, the fastest gets that place on the menu. Of two that are equal value, either may get the last place.
- A label that would fit every listed journey is left off.
- A stop's name is matched whole. A trip from a stop to itself is one free journey with no legs, which leaves at the deadline if there is one.
- Seconds in `--at` and `--by` are ignored, even in telling which is earlier. A time on another day is shown without a day, except for the heading's deadline.
