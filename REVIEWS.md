# Reviews

## 2027-01-09, after `--close` was added
**No bug found.** The cases under "For the owner to decide" follow the tickets or NOTES.md, but could hurt a traveler.

### What was tried
- 49,800 random runs, compared with a separate minute-by-minute model of the rules in NOTES.md, with no difference. They mixed `--at`, `--by` and both, around each edge of rush hour and midnight, with every option from its least to huge. Each printed leg, total, label, place, line of advice and "no journey" message was worked out again. The slowest run took 0.18 s.
- 17,028 whole menus, over every pair of stops, searched for the worst that `--close` can do to the first journey.
- The ticket's 8 cases and the 16 examples, which all match.
- Odd times, numbers and stop names, a repeated option, a trip from a stop to itself, and another time zone.
- Running through a link, without main.foreign, with an empty environment, with a full output, and 60 times at once.

### For the owner to decide
The first three would go away if `--close` always kept the fastest journey within `--walk`, which is the second open question in NOTES.md. They only arise where `--walk` has ruled out the old planner's fastest.

1. **`--close` can make the first journey both dearer and slower.** `plan 'nyayo stadium' kangemi --at 18:50 --walk 5 --show 1` gives KSh 170, 71 min, 3 changes. With `--close 15` it gives KSh 220, 84 min, 2 changes, as the cheaper journeys that put the first one out aren't listed. The ticket only promises the cheapest fare with `--show` of 2 or more.
2. **`--close` can slow the first journey by far more minutes than it was given.** `plan eastleigh 'museum hill' --at 18:50 --walk 10` starts with 39 min. With `--close 8`, the one labeled "fastest" takes 63 min, as 39 goes for 47, 47 for 53, 53 for 57 and 57 for 63. The ticket lets a journey that's left out put out another.
3. **The advice then blames `--walk` for time that `--close` took.** That same menu says "Raise --walk to arrive 30 min sooner". It's true, but dropping `--close` gains 24 of those minutes with no walking at all, and the menu doesn't say so.
4. **`--close` keeps the old planner's fastest, even where the ticket would leave it out.** `plan 'bus station' 'city stadium' --at 12:00 --close 8` still lists KSh 30, 20 min, above KSh 20, 28 min. This is the first open question in NOTES.md, and it came up in about 4 of 10 random menus with `--close`.
5. **Following the advice doesn't always list every journey.** `plan 'bus station' 'city stadium' --at 08:00 --spare 8 --close 5` lists 2, and says "Raise --spare to see 2 more journeys". With `--spare 999` it lists 3 of the 4, since `--close` now leaves one out. The ticket says that the line "names what has to change to list them all", but its own case asks for these words.
6. **`--by` alone ignores the present time.** At 03:54 in Nairobi, `plan kawangware kencom --by 04:14` offered a journey that leaves at 03:30, with no warning. That suits planning for tomorrow, but not someone who's leaving now.
7. **A much cheaper journey just over the limit on walking goes unmentioned.** `plan kibera westlands --at 12:00` lists only KSh 70, with no advice, though KSh 40 needs just 34 minutes on foot and arrives 9 minutes later.
