# Cheaper Ways Across Nairobi

Prints a short menu of minibus (matatu) journeys that trade fare, time and changes. The places are real, but the routes and fares are made up.

The old Go module in matatu/ holds the network, and finds only the fastest trip. This command replaces that search with rounds that each add one ride, and keep every journey that no other beats. The old module then prices and times the menu again.

## Running it
You need Go 1.23 or later and a C compiler. `stet build` writes tmp/main, which needs the folder main.foreign beside it.

    $ tmp/main plan kibera westlands --at 12:00 --walk 35
    Kibera to Westlands, leaving at 12:00, walking at most 35 min

    1. KSh 70, 58 min, 1 change, 10 min on foot, arriving at 12:58 (fastest)
       12:00  Wait for route 8                        5 min
       12:05  Ride route 8 to Prestige               10 min  KSh 30
       12:15  Walk to Yaya                           10 min
       12:25  Wait for route 118                     13 min
       12:38  Ride route 118 to Westlands            20 min  KSh 40

    2. KSh 40, 67 min, no changes, 34 min on foot, arriving at 13:07 (cheapest, fewest changes)
       12:00  Walk to Prestige                       24 min
       12:24  Walk to Yaya                           10 min
       12:34  Wait for route 118                     13 min
       12:47  Ride route 118 to Westlands            20 min  KSh 40

`tmp/main stops` lists the stops. Fares rise from 06:30 to 09:00 and from 16:30 to 19:30, so try `tmp/main plan kawangware eastleigh --at 08:10`, whose cheapest journey waits for the fare to drop.

To be there by a given time, give `--by`. Each journey then has its own leaving time, and leaving earlier may board before fares rise.

    $ tmp/main plan kawangware kencom --by 07:30
    Kawangware to Kencom, arriving by 07:30, walking at most 30 min

    1. KSh 90, 44 min, no changes, no walking, leaving at 06:46, arriving at 07:30 (leaves latest)
       06:46  Wait for route 46                       5 min
       06:51  Ride route 46 to Kencom                39 min  KSh 90

    2. KSh 60, 44 min, no changes, no walking, leaving at 06:24, arriving at 07:08 (cheapest)
       06:24  Wait for route 46                       5 min
       06:29  Ride route 46 to Kencom                39 min  KSh 60

With `--by`, a journey's time runs from leaving until the deadline, however early it arrives. So on this page, "faster" then means leaving later. A journey may leave the day before, unless `--at` rules that out.

`--by` alone ignores the present time, so it can offer a journey that has already left today. If you're leaving now, give `--at` too, with the present time.

If `--by` is earlier on the clock than `--at`, even by a minute, the deadline is on the next day. So `--at 08:31 --by 08:30` plans for tomorrow morning, and the heading says "the next day".

To drop journeys that charge more to save only a few minutes, give `--close`. With `tmp/main plan bomas kencom --at 08:30 --close 3`, KSh 100 with a change is left out, since KSh 70 with none arrives just 3 minutes later. The place that it frees goes to the next in line, and a line below the journeys says to drop `--close` to see them all. It also says so if `--close` would only leave one out once `--spare` is raised.

`--close` never leaves out the journey that comes first without it: the fastest within your limits, or the cheapest of several that are as fast. Nor does it raise the menu's cheapest fare.

| Option | Meaning | Default |
|-|-|-|
| `--at HH:MM` | When you leave, or with `--by`, the earliest that you can | Now, in Nairobi, or with `--by`, no limit |
| `--by HH:MM` | When you have to arrive. With `--at`, it's the first such time at or after that | No deadline |
| `--rides N` | The most rides that you'll take | 4 |
| `--walk MINUTES` | The most minutes on foot, with all of a journey's walks added up | 30, or the least that a fastest journey walks, if that's more |
| `--spare MINUTES` | How much longer a journey may take than the fastest within those two limits | 45 |
| `--close MINUTES` | Leaves out any journey but the first if one within the limits above costs less, has no more changes, and is at most this much slower | 0, which leaves out nothing |
| `--show N` | The most journeys to list | 5 |

The menu is chosen as if journeys that walk more than the limit didn't exist. If that rules out every fastest journey, its last line says how much sooner you could arrive, or how much later you could leave, by raising `--walk`.

Labels such as "cheapest" compare only the listed journeys, so there may be a cheaper one beyond `--walk`, `--spare` or `--show`. A cheaper journey beyond the limit on walking goes unmentioned.

It exits with 1 if there's no journey within `--rides` and `--walk`, or if `--at` is too late for `--by`, 2 for an unknown stop or a wrong option, and 3 if the old module disagrees with the menu.

## How sure it is
The proofs hold for any network that the old module hands over, with its typical waits and ride times. They start once the command line has been parsed and the network loaded. They stop at the journeys and numbers that src/report.stet and the error messages put into words, so all wording is only tested. Nor do they say that a menu gets printed: they allow a run to hang, panic, or refuse a trip with exit code 2 or 3.

Below, a *way* is any way to make the trip within `--rides` and the limit on walking, with any detours and pauses (src/travel.stet defines it). With `--by`, a way may leave at any minute, as long as it arrives by the deadline and doesn't leave before any `--at`.

**Proved about each journey:**
- It's for the stops and times that you gave, and is a way to make that trip. So it can really be made from its own leaving time, within your limits and by any deadline.
- The limit on walking is `--walk`. Without that, it's 30, or just enough more to allow a fastest journey within `--rides`.
- Its totals equal the sums of its legs, and its minutes on foot the sum of its walks.
- No other way, listed or not, beats it on fare, time and changes together. Of the ways that tie with it on all three, none walks less, or walks as much and arrives sooner.

**Proved about the menu:**
- The search misses no bargain. For every way, it finds a journey that's no dearer, no slower and has no more changes. The menu is chosen from those.
- The menu is in order of time, and lists at most `--show` journeys. None takes more than `--spare` longer than the fastest way.
- It starts with a fastest way, and a cheapest of those, whatever `--close` is.
- With `--show` of 2 or more, it has a cheapest of the ways within `--spare`. With 3 or more, it also has one with fewest changes. Both hold whatever `--close` is.
- An unbeaten journey within `--spare` is only left out by `--close`, or because the menu is full.
- Of the journeys that `--close` leaves, three may get a place whatever their value: the fastest, the cheapest, and the fastest with fewest changes. The other places go to the best value, counting a minute as 2 shillings.
- Apart from help and the list of stops, nothing but such a menu goes to standard output.

**Proved about `--close`:**
- It only leaves out a journey if another way within `--spare` costs less, has no more changes and is at most that many minutes slower. That other way may itself be missing from the menu.
- It leaves out every such journey, except the first.
- Your first journey is the same as without it, and so are the minutes that you'd gain by walking more.
- Whatever `--show` is, the menu's cheapest fare is the same as without it.
- At 0, it leaves out nothing.

**Proved about the advice, and about having no journey:**
- If you do all that the line about more journeys says, raising each option far enough, you get exactly that many more. If you skip any part of it, you get fewer.
- A menu only advises more walking if no way is as fast as the old planner's fastest.
- "No journey within `--rides`" means that there's none at any hour. The message names `--walk` too just when more walking would give one at some hour, whether or not it would meet the deadline.
- "No journey by" the deadline means that there's a journey within both limits, but none in time. The arrival that it gives is the earliest within them, leaving at `--at`. It advises more walking just when that would meet the deadline.

**Checked on every run,** since nothing can be proved about Go code:
- The old module gives each listed leg and total the same fare and time, from that journey's own leaving time.
- The old planner's fastest trip, which has no limit on walking, takes exactly as long as the menu's first journey. With `--walk`, the two differ by just the minutes that the menu says you'd gain.
- If "no journey" is put down to `--rides` alone, the old planner found none either.
- The network has no free ride, no rush fare below the usual one, and no ride or walk to a stop that doesn't exist.

It's proved that no menu, and no such message, is printed unless the old module gave those answers for that trip.

**Only tested:**
- The Go code, including Nairobi's rush hours and the network that it hands over. The search is compared with a slow model and with the old search on random towns, under several limits on walking, and with deadlines, for which the model tries leaving at every minute.
- Parsing the command line, the defaults of `--rides`, `--spare`, `--close` and `--show`, the time when there's no `--at`, and that each stop can be found by its name.
- That the check against the old module lets a right menu through, and that a run ends without a panic.
- The menu's text. For every pair of Nairobi's stops, at one of nine times of day and with a few choices of options, test/menus.py follows each printed line across the network, and works out its time and fare again. It also checks the totals, the minutes on foot, the heading's limit, the labels, the fastest time, which journeys got a place, the advice at the end, and that the menu keeps to `--rides`, `--walk`, `--spare` and `--show`.
- The text with `--by`. For every pair of stops, at one of seven deadlines, with and without `--at`, test/deadlines.py follows the printed lines in the same way, and sees that the only extra wait is for a fare to drop. It compares the menu, its advice and the messages for no journey with a search that works back from the deadline.
- The text with `--close`, including which options its advice names. For 800 random trips, with `--at`, `--by` or both, test/close_calls.py follows the printed lines, and works out the menu and its advice again from the whole menu without `--close`. It then follows that advice, in full and with each part skipped, and counts the journeys.
- That a menu with `--by` comes within a second. The slowest that was measured took 0.13 s, with every option at its largest.
