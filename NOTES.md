# Notes

## Open questions
None.

## Rules that must always hold
These hold on every job, except where they say otherwise.

1. A duck gets under the boom only at a spot that's moving through the water faster than the limit on the screen.
2. Safe towing keeps the boom within the limit and loses no duck under it, on any heading and at any moment of any tide, whatever the load and the mouth.
   - Towing is safe in open water if it's a straight tow at up to two notches with the boom trailing behind, or if neither tug is above one notch, however the boom is tangled. On Worn boom, only a straight tow at one notch is safe.
   - A boom that other towing has already put over the limit slows down in its own time, and can lose ducks until it has.
   - With the land included, at most 1 in 100 drawn runs at one notch on the neap tide loses ten ducks or more. That doesn't cover Worn boom.
3. The tugs are never farther apart than the boom is long, and the boom never measures more than 28 m along its links.
4. No tangle jams the tugs.
5. The gauge always shows the true speed. It never reads over 10 knots in a round where neither tug is ever above two notches, or over 1.0 knot in a round's first two seconds if no orders are given.
6. Every duck that has spilled is counted once: as afloat, penned or gone to sea. A penned duck stays penned, and one that has gone to sea never comes back.
7. The screen shows the true number of held ducks whenever there are any, and no such message otherwise.
8. Tugs and ducks stay off the land.
9. Each hand's keys steer only that hand's tug.
10. Every round ends, and careful towing pens more ducks than racing or doing nothing.
11. A job can be played only once its stars are earned, and only finished rounds earn them.
12. The options on a score always name the job, tide and currents of the round that was just played.
13. The game never harms a logbook. Starting it, with any options, leaves the file as it was. A save never loses or lowers a best, even if the game is killed while saving or two games finish together, and never overwrites a file that's damaged or isn't a logbook.

## Other rules

### Tugs and the boom
- The three notches are 0.8, 1.65 and 3.5 knots through the water on any heading, less the boom's drag. The harbor draws at 1.2 knots.
- A stopped tug drifts with the water, and hitting land does no damage. Tugs bump each other, but pass over ducks and over the boom.
- A link's speed is that of its slowest spot, to the nearest tenth of a knot. So a link that swings about one end holds its ducks.
- A tow is straight while both tugs have the same orders. The boom trails behind while it lies, on average, astern of the middle of its mouth.
- Open water is from 4 m outside the harbor's mouth, with the tugs and the boom 10 cm clear of the land and of the sea's edge.
- During safe towing, a load that would throw the boom over the limit moves it, and the tugs, only as fast as the limit.
- If one tug drags the boom out straight past the other, the pocket unrolls, and its load spills from the mouth.

### Ducks
- Ducks pack down to 0.5 m apart in an open pocket, and swell to 1.1 m over some seconds while the boom crosses itself. A loop or a fold that closes on them stops closing.
- Wind moves only afloat ducks, and blows at full strength everywhere outside the harbor's mouth.
- A pause neither counts toward a duck's being held nor starts its time again.
- Ducks that are left at low water stay counted as afloat.
- The score's count of ducks that slipped under includes those that went under into the pocket.

### The screen and the keys
- The gauge says "easy now" at the limit and a tenth under it.
- A cell that a fast link shares with a slow one shows foam. A tug hides the boom that's under its hull, foam and all, though the gauge still warns.
- On Night shift, the 15 m is from the middle of a tug, and holds for splashes and ripples too.
- The message about held ducks takes the place of the keys' hints, and stays behind the pause and the score.
- In a terminal that's too narrow for the score's options, they wrap.
- A round plays at full speed even with all 200 ducks afloat. Ticks that a slow frame holds up are played together before the next one, but a wait of over a second counts as a suspension, as by Ctrl-Z.
- Alt and a key counts as Esc, since a terminal sends them alike. The key itself then counts only if it's a steering key.

### From one round to the next
- The keys that choose a job keep to the open ones, and stop at each end.
- `--job` and `--tide` apply only to the first briefing. If the job is locked, the tide and the seed still count, and that briefing says how many stars the job needs.
- After the score, the briefing has the first job that the round opened chosen, or else the same job, and the same tide. Starting again from a pause keeps both.
- Each round of a sitting has the seed after the last one's, even if that one was abandoned. After the largest seed comes the smallest.
- "New best" is for a first score, even 0, or a higher one. It's judged against this game's bests, and those that the save found in the logbook.
- A job that another game's saved stars had already opened isn't announced on the score. It shows as open at the next briefing.

### The logbook
- The logbook is read at the start, and again at each save. A save writes every best that the game has, so it makes up for earlier saves that failed.
- An empty file isn't a logbook.
- A save waits up to 3 seconds for another game's, and then counts as failed.
- The warning that scores aren't being saved shows on the briefing and the score, from when the trouble is found until a save succeeds. A logbook that can't be written, or whose folder is missing, is found out only at the first save.
