# Notes

## Open questions
- SPEC.md counts every duck as afloat, penned or gone to sea, and doesn't mention those still in the container. Here a duck is counted from the moment that it spills.

## Rules that must always hold
1. A duck gets under the boom only at a spot that's moving through the water faster than the limit on the screen.
2. The tugs are never farther apart than the boom is long.
3. Every duck that has spilled is counted once: as afloat, penned or gone to sea.
4. A penned duck stays penned, and one that has gone to sea never comes back.
5. Each hand's keys steer only that hand's tug.
6. Tugs and ducks stay off the land.
7. Every round ends, and careful towing pens more ducks than racing or doing nothing.
