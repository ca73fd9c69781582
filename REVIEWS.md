# Reviews

## 2027-01-09, after `--close` was added
**No bug found.** The cases under "For the owner to decide" follow the tickets or NOTES.md, but could hurt a traveler.

### What was tried
- 49,800 random runs, compared with a separate minute-by-minute model of the rules in NOTES.md, with no difference. They mixed `--at`, `--by` and both, around each edge of rush hour and midnight, with every option from its least to huge. Each printed leg, total, label, place, line of advice and "no journey" message was worked out again. The slowest run took 0.18 s.
- 17,028 whole menus, over every pair of stops, searched for the worst that `--close` can do to the first journey.
- The ticket's 8 cases and the 16 examples, which all match.
- Odd times, numbers and stop names, a repeated option, a trip from a stop to itself, and another time zone.
- Running through a link, without main.foreign, with an empty environment, with a full output, and 60 times at once.

### For the owner to decide
**Since decided:** cases 1 to 5 were settled by new rules for `--close`, which are in NOTES.md. The owner keeps the answers in 6 and 7.

The first three would go away if `--close` always kept the fastest journey within `--walk`, which is the second open question in NOTES.md. They only arise where `--walk` has ruled out the old planner's fastest.

1. **`--close` can make the first journey both dearer and slower.** `plan 'nyayo stadium' kangemi --at 18:50 --walk 5 --show 1` gives KSh 170, 71 min, 3 changes. With `--close 15` it gives KSh 220, 84 min, 2 changes, as the cheaper journeys that put the first one out aren't listed. The ticket only promises the cheapest fare with `--show` of 2 or more.
2. **`--close` can slow the first journey by far more minutes than it was given.** `plan eastleigh 'museum hill' --at 18:50 --walk 10` starts with 39 min. With `--close 8`, the one labeled "fastest" takes 63 min, as 39 goes for 47, 47 for 53, 53 for 57 and 57 for 63. The ticket lets a journey that's left out put out another.
3. **The advice then blames `--walk` for time that `--close` took.** That same menu says "Raise --walk to arrive 30 min sooner". It's true, but dropping `--close` gains 24 of those minutes with no walking at all, and the menu doesn't say so.
4. **`--close` keeps the old planner's fastest, even where the ticket would leave it out.** `plan 'bus station' 'city stadium' --at 12:00 --close 8` still lists KSh 30, 20 min, above KSh 20, 28 min. This is the first open question in NOTES.md, and it came up in about 4 of 10 random menus with `--close`.
5. **Following the advice doesn't always list every journey.** `plan 'bus station' 'city stadium' --at 08:00 --spare 8 --close 5` lists 2, and says "Raise --spare to see 2 more journeys". With `--spare 999` it lists 3 of the 4, since `--close` now leaves one out. The ticket says that the line "names what has to change to list them all", but its own case asks for these words.
6. **`--by` alone ignores the present time.** At 03:54 in Nairobi, `plan kawangware kencom --by 04:14` offered a journey that leaves at 03:30, with no warning. That suits planning for tomorrow, but not someone who's leaving now.
7. **A much cheaper journey just over the limit on walking goes unmentioned.** `plan kibera westlands --at 12:00` lists only KSh 70, with no advice, though KSh 40 needs just 34 minutes on foot and arrives 9 minutes later.

## 2027-01-09, a second look at the same code
**No bug found.** The first review compared single runs with a model of NOTES.md. This one compared runs with each other, with earlier versions and with the earlier tickets.

### What was tried
- The cases of the tickets for `--walk`, `--by` and `--close`, taken from the history, and README.md's examples. All match.
- Builds from before each of those options. "Every answer stays as it is" held byte for byte on 7,783 trips without `--close`, and on 3,921 without `--by`.
- Following the advice and the "no journey" messages, on 12,000 random trips. They kept their word, apart from cases 8 and 10 below. Each journey for a deadline was also planned again with `--at`, from its leaving time and from a minute later, which never found a better one that was in time.
- 29,307 runs over every pair of stops, looking for journeys that no traveler would take. None came back to a stop, or waited for a fare that doesn't drop, and none for a deadline began with such a wait. A few get off a route and board it again, which does save money once the fare has dropped. The slowest menu for a deadline, with no limit in effect, took 0.13 s.
- Every minute of the day, with `--at` and with `--by`, on three long trips, with no panic or exit code 3. For every pair of stops at 08:00, 12:00 and 19:00, the default of 4 rides hid no cheaper menu.
- Nine faults put into a copy of the Go module, such as a free ride, a rush hour that runs to midnight, a wrong total and a slower "fastest" trip. Each stopped the program before it printed a menu.
- main.foreign cut short, closed input and outputs, few file descriptors, a small stack, a deleted working folder, and names with control characters or broken UTF-8. Each gave the menu or an error.

### For the owner to decide
**Since decided:** case 8 was settled by those new rules too. The owner keeps the answers in 9 and 10.

These also follow the tickets, and are numbered on from the list above.

8. **With `--close`, following the advice can leave the menu no longer.** This is case 5 at its worst. `plan kangemi yaya --at 07:44 --close 5` lists 2, and says "Raise --spare to see 1 more journey". With `--spare 999` it still lists 2, as KSh 60 puts out KSh 70, and it now says to drop `--close`. Where `--close` was given and the advice didn't name it, following that advice fell short in 215 of 932 random menus. The ticket's rule for when to name `--close` is what allows this.
9. **Someone who has just missed a deadline gets tomorrow's menu.** `plan kawangware kencom --at 08:29 --by 08:30` exits with 1, and says that the earliest arrives at 09:13. With `--at 08:31` it exits with 0, and offers "leaving at 07:46, arriving at 08:30". Only "the next day" in the heading shows that this isn't today.
10. **"No journey" can name `--walk` when no walking would meet the deadline.** `plan ruaka buruburu --at 18:14 --by 19:07 --rides 2 --walk 6` says "there's no journey within --rides 2 and --walk 6". With `--walk 9999` there's still none, as the earliest arrives at 19:51. The ticket for `--by` asks for this message, but NOTES.md's "names `--walk` only if more walking would give one" is then only true if the deadline is set aside.
