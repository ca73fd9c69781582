# Notes

## Open questions
- The old Go module wasn't supplied, so matatu/ was written from SPEC.md's description of it. Is there a real one to use in its place?
- Is waiting for rush hour to end a way to save that the menu should offer? It's taken to be one. Without it, an early arrival at a stop could be worse than a late one, and the cheapest journeys would ride or walk in circles to pass the time.

## Rules that must always hold
1. With the same limit on rides, the fastest journey on my menu takes exactly as long as the old planner's.
2. No journey on my menu is beaten by another on fare, time and changes together.
3. Each total equals the sum of its legs.
4. I can really make each journey, within my limit on rides, and the old module prices and times it just as it's shown.
5. The search misses no bargain: however I could make the trip, it finds a journey that's no dearer, no slower and has no more changes.
