# Cheaper Ways Across Nairobi

Prints a short menu of minibus (matatu) journeys that trade fare, time and changes. The places are real, but the routes and fares are made up.

The old Go module in matatu/ holds the network, and finds only the fastest trip. This command replaces that search with rounds that each add one ride, and keep every journey that no other beats. The old module then prices and times the menu again.

## Running it
You need Go 1.23 or later and a C compiler. `stet build` writes tmp/main, which needs the folder main.foreign beside it.

    $ tmp/main plan kibera westlands --at 12:00
    Kibera to Westlands, leaving at 12:00

    1. KSh 70, 58 min, 1 change, arriving at 12:58 (fastest)
       12:00  Wait for route 8                        5 min
       12:05  Ride route 8 to Prestige               10 min  KSh 30
       12:15  Walk to Yaya                           10 min
       12:25  Wait for route 118                     13 min
       12:38  Ride route 118 to Westlands            20 min  KSh 40

    2. KSh 40, 67 min, no changes, arriving at 13:07 (cheapest, fewest changes)
       12:00  Walk to Prestige                       24 min
       12:24  Walk to Yaya                           10 min
       12:34  Wait for route 118                     13 min
       12:47  Ride route 118 to Westlands            20 min  KSh 40

    Raise --spare or --show to see 1 more journey.

`tmp/main stops` lists the stops. Fares rise from 06:30 to 09:00 and from 16:30 to 19:30, so try `tmp/main plan kawangware eastleigh --at 08:10`, whose cheapest journey waits for the fare to drop.

| Option | Meaning | Default |
|-|-|-|
| `--at HH:MM` | When you leave | Now, in Nairobi |
| `--rides N` | The most rides that you'll take | 4 |
| `--spare MINUTES` | How much longer than the fastest a journey may take | 45 |
| `--show N` | The most journeys to list | 5 |

It exits with 1 if there's no journey, 2 for an unknown stop or a wrong option, and 3 if the old module disagrees with the menu.

## How sure it is
**Proved,** for any network that the old module hands over (src/travel.stet says which journeys can be made on one):
- No listed journey is beaten by another on fare, time and changes together.
- Each journey's totals equal the sums of its legs.
- Each listed journey can be made, within the limit on rides, and no such journey is faster than the fastest one listed.
- However you could make the trip within that limit, with any detours and pauses, the search finds a journey that's no dearer, no slower and has no more changes. `--spare` and `--show` may then leave it off the menu.

**Checked on every run,** before anything is printed: the old module gives each listed leg and total the same fare and time, and its own fastest trip takes exactly as long as the menu's. It's proved that no menu skips this check, but the check itself is only tested.

**Only tested:** the Go code, reading the command line, which journeys other than the fastest get a place on the menu, and printing it. So is that the search ends without a panic. It's compared with a slow model and with the old search on random towns, and test/menus.py checks a printed menu for every pair of Nairobi's stops.
