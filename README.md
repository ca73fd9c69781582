# Cheaper Ways Across Nairobi

This command prints a short menu of minibus (matatu) journeys between two stops in Nairobi, so that you can trade fare, time and changes. The places are real, but the routes and fares are made up.

The old Go module in matatu/ holds the network, and finds only the fastest trip. This command replaces that search with rounds that each add one ride, and keep every journey that no other beats. The old module then prices and times the menu again.

## Planning a trip
You need Stet, Go 1.23 or later and a C compiler. Run `stet build`, which writes tmp/main and the folder main.foreign that it needs beside it. Then name two stops, in any case. `tmp/main stops` lists them all.

    $ tmp/main plan kibera westlands --at 12:00 --walk 35
    Kibera to Westlands, leaving at 12:00, walking at most 35 min

    1. KSh 70, 58 min, 1 change, 10 min on foot, arriving at 12:58 (fastest)
       12:00  Wait for route 8                        5 min
       12:05  Ride route 8 to Prestige               10 min  KSh 30
       12:15  Walk to Yaya                           10 min
       12:25  Wait for route 118                     13 min
       12:38  Ride route 118 to Westlands            20 min  KSh 40

    2. KSh 40, 67 min, no changes, 34 min on foot, arriving at 13:07 (cheapest, fewest changes)
       12:00  Walk to Prestige                       24 min
       12:24  Walk to Yaya                           10 min
       12:34  Wait for route 118                     13 min
       12:47  Ride route 118 to Westlands            20 min  KSh 40

| Option | Meaning | Default |
|-|-|-|
| `--at HH:MM` | When you leave, or with `--by`, the earliest that you can | Now, in Nairobi, or with `--by`, no limit |
| `--by HH:MM` | When you have to arrive. With `--at`, it's the first such time at or after that | No deadline |
| `--rides N` | The most rides that you'll take | 4 |
| `--walk MINUTES` | The most minutes on foot, with all of a journey's walks added up | 30, or the least that a fastest journey walks, if that's more |
| `--spare MINUTES` | How much longer a journey may take than the fastest within those two limits | 45 |
| `--close MINUTES` | Leaves out any journey but the first if one within the limits above costs less, has no more changes, and is at most this much slower | 0, which leaves out nothing |
| `--show N` | The most journeys to list | 5 |

The command exits with 1 if there's no journey within `--rides` and `--walk`, or if `--at` is too late for `--by`. It exits with 2 for an unknown stop or a wrong option, and with 3 if the old module disagrees with the menu.

### Reading the menu
The fastest journey comes first. If there are more journeys than `--show` allows, the places go to the fastest, the cheapest and the one with fewest changes, and then to the best value, counting a minute as 2 shillings. A line below the journeys says how many more there are, and which options to change to see them.

Fares rise from 06:30 to 09:00 and from 16:30 to 19:30, so a journey may wait for the fare to drop. The cheapest one does in `tmp/main plan kawangware eastleigh --at 08:10`.

The menu is chosen as if journeys that walk more than the limit didn't exist. If that rules out every fastest journey, its last line says how much sooner you could arrive, or how much later you could leave, by raising `--walk`.

Labels such as "cheapest" compare only the listed journeys, so there may be a cheaper one beyond `--walk`, `--spare` or `--show`. A cheaper journey beyond the limit on walking goes unmentioned.

### Arriving by a deadline
To be there by a given time, give `--by`. Each journey then has its own leaving time, and one that leaves earlier may board before fares rise.

    $ tmp/main plan kawangware kencom --by 07:30
    Kawangware to Kencom, arriving by 07:30, walking at most 30 min

    1. KSh 90, 44 min, no changes, no walking, leaving at 06:46, arriving at 07:30 (leaves latest)
       06:46  Wait for route 46                       5 min
       06:51  Ride route 46 to Kencom                39 min  KSh 90

    2. KSh 60, 44 min, no changes, no walking, leaving at 06:24, arriving at 07:08 (cheapest)
       06:24  Wait for route 46                       5 min
       06:29  Ride route 46 to Kencom                39 min  KSh 60

With `--by`, a journey's time runs from leaving until the deadline, however early it arrives. So on this page, "faster" then means leaving later. A journey may leave the day before, unless `--at` rules that out.

`--by` alone ignores the present time, so it can offer a journey that has already left today. If you're leaving now, give `--at` too, with the present time.

If `--by` is earlier on the clock than `--at`, even by a minute, the deadline is on the next day. So `--at 08:31 --by 08:30` plans for tomorrow morning, and the heading says "the next day".

### Leaving out close calls
To drop journeys that charge more to save only a few minutes, give `--close`. With `tmp/main plan bomas kencom --at 08:30 --close 3`, KSh 100 with a change is left out, since KSh 70 with none arrives just 3 minutes later. The place that it frees goes to the next in line.

### When there's no journey
"No journey within `--rides`" means that there's none at any hour. The message names `--walk` too just when more walking would give one at some hour, whether or not it would meet the deadline.

"No journey by" the deadline means that there's a journey within both limits, but none in time. The arrival that it gives is the earliest within them, leaving at `--at`. It advises more walking just when that would meet the deadline.

## What is proved
These hold for any network that the old module hands over, with its typical waits and ride times. A *way* is any way to make the trip within `--rides`, the limit on walking, `--at` and `--by`, with any detours and pauses.

- **Each journey is real.** It's a way to make the trip that you asked for, from its own leaving time, under the limit on walking that the table gives. Its totals, including its minutes on foot, are the sums of its legs.
- **No journey is beaten** on fare, time and changes together by another way, listed or not. Of the ways that tie with it, none walks less, or walks as much and arrives sooner.
- **The search misses no bargain.** For every way, it finds an unbeaten journey that's no dearer, no slower and has no more changes. That journey is only left off the menu by `--spare`, by `--close`, or for lack of a place.
- **The best journeys get the places.** The menu is in order of time, and keeps to `--show` and `--spare`. Whatever `--close` is, it starts with a fastest way, and a cheapest of those. Given two places, it has a cheapest of the ways within `--spare`, and given three, one with fewest changes. Its other places go to the best value among the journeys that `--close` leaves.
- **`--close` leaves out just what the table says,** though the cheaper way may itself be missing from the menu. It changes neither the menu's first journey, its cheapest fare nor the minutes that you'd gain by walking more.
- **The advice keeps its word.** If you do all that the line about more journeys says, raising each option far enough, you get exactly that many more, and if you skip any part, you get fewer. A menu only advises more walking if no way is as fast as the old planner's fastest.
- **The reason for having no journey is true,** in the sense given above.

Nothing can be proved about the Go code, so agreement with it is **checked on every run**. The old module has to give each listed leg and total the same fare and time. Its own fastest trip has to take exactly as long as the menu's first journey, less any minutes that the menu says you'd gain by raising `--walk`. If "no journey" is put down to `--rides` alone, it has to find none either. It's proved that neither a menu nor that message is printed without those answers, and that apart from help and the list of stops, only such a menu goes to standard output. The network is also checked as it's loaded, for faults such as a free ride.

## What is only tested
The proofs start once the command line has been parsed and the network loaded, and stop at the journeys and numbers that src/report.stet puts into words. They also allow a run to hang, panic, or exit with 2 or 3. So these are left to tests:

- **The wording is only tested.** Scripts in test/ follow each printed line across the network, and work out its time and fare, the labels, the places and the advice again. They try every pair of stops with `--at` and with `--by`, and 800 random trips with `--close`.
- **The Go code is only tested,** including Nairobi's rush hours and the network that it hands over. On random towns, the new search is compared with the old one and with a slow model.
- **Reading the command line is only tested.** That includes finding each stop by its name, the time when there's no `--at`, and the defaults of `--rides`, `--spare`, `--close` and `--show`.
- **Getting an answer is only tested.** The tests see that runs end without a panic, that the old module lets a right menu through, and that one of the slowest menus with `--by` comes within a second.
