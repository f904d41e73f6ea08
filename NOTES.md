# Notes

## Open questions
None.

## Rules that must always hold
These hold on every job, except where they say otherwise.

1. A duck gets under the boom only at a spot that's moving through the water faster than the limit on the screen.
2. The tugs are never farther apart than the boom is long.
3. Every duck that has spilled is counted once: as afloat, penned or gone to sea.
4. A penned duck stays penned, and one that has gone to sea never comes back.
5. Each hand's keys steer only that hand's tug.
6. Tugs and ducks stay off the land.
7. Every round ends, and careful towing pens more ducks than racing or doing nothing.
8. Two notches keeps the boom within the limit on a straight tow in open water, on any heading and at any moment of any tide, while it trails behind, whatever the load and the mouth. On Worn boom, it's one notch that does.
9. In open water, with neither tug above one notch, no duck goes under because the boom squeezed it or snagged on it. On the neap tide, land and all, at most 1 in 100 drawn runs at one notch loses ten ducks or more. Neither covers Worn boom.
10. The boom never measures more than 28 m along its links, and no tangle jams the tugs.
11. In a round where neither tug is ever above two notches, the gauge never reads over 10 knots. It always shows the true speed.
12. A saved best is never lost or lowered, even if the game is killed while saving, or two games finish together.
13. A logbook that's damaged, or a file that isn't one, is never overwritten.
14. A job can be played only once its stars are earned, and only finished rounds earn them.
15. The options on a score always name the job, tide and currents of the round that was just played.
16. Starting the game, with any options, leaves the logbook as it was.
17. With no orders given, the boom stays at 1.0 knot or less for a round's first two seconds.
18. The screen shows the true number of held ducks whenever there are any, and no such message otherwise.
19. Towing that README.md calls safe never loses a duck under the boom, however full the pocket is.

## Other rules
- The speed of each of the boom's 20 links is that of its slowest spot, to the nearest tenth of a knot. So a link that swings about one end holds its ducks. The gauge shows the fastest link. Exactly the limit holds every duck.
- A cell that a fast link shares with a slow one shows foam. A tug hides the boom that's under its hull, foam and all, though the gauge still warns.
- Over the limit, ducks go under by degrees: a few at 2.1 knots, and all of them from 2.7. On Worn boom that's 1.6 and 2.2. The gauge says "easy now" at the limit and a tenth under it.
- A round ends at low water, or sooner if the container is empty and no duck is afloat. Ducks that are left at low water stay counted as afloat, and score nothing.
- The container spills 25 ducks every 15 seconds until it's empty.
- The three notches are 0.8, 1.65 and 3.5 knots through the water on any heading, less the boom's drag. The harbor draws at 1.2 knots, so it takes two notches to leave the net.
- A stopped tug drifts with the water. Tugs and the boom can't enter the pen or leave the bay, and hitting land does no damage.
- Tugs bump each other, but pass over ducks and over the boom.
- Ducks take up room, and hold the boom open. A loop or fold that closes on them stops closing, and may hold the tugs back until they steer back. They pack down to 0.5 m apart in an open pocket, and swell to 1.1 m over some seconds while the boom crosses itself.
- While the towing is safe by rule 8 or 9, a load that would throw the boom over the limit moves it, and the tugs, only as fast as the limit. A boom that other towing has already put over the limit slows down in its own time, and can lose ducks until it has.
- A tow is straight while both tugs have the same orders. The boom trails behind while it lies, on average, astern of the middle of its mouth.
- Open water is from 4 m outside the harbor's mouth, with the tugs and the boom 10 cm clear of the land and of the sea's edge.
- If one tug drags the boom out straight past the other, the pocket unrolls, and its load spills from the mouth.
- A duck is held once it has ended 100 ticks in a row afloat within 5 m of the net. A pause neither counts nor breaks the run. The message takes the place of the hints on the bottom row, and stays behind the pause and the score.
- Ducks in the container are shown apart, as "To spill". Each is counted from when it spills.
- The scripted skipper in src/game.tests averages within 10 ducks of 144, 140 and 90 on the three tides of First spill, and a round plays at 20 ticks a second with all 200 ducks afloat.
- Ticks that a slow frame holds up are played together before the next one. A wait of over a second counts as a suspension, as by Ctrl-Z, and isn't made up.
- Alt and a key counts as Esc, since a terminal sends them alike. The key itself then counts only if it's a steering key.
- 60, 110 and 160 penned ducks earn one, two and three stars.
- On the neap tide that skipper averages under 110 on each of the other jobs, and one that suits the job averages 110 or more.
- Wind moves only afloat ducks. It stops at the harbor's mouth, and blows at full strength everywhere outside.
- On Night shift a duck or a splash shows if it's at most 15 m from the middle of a tug. Ripples show only there too.
- The game starts with First spill and the neap tide chosen, unless `--job` or `--tide` names another. Those apply only to the first briefing. Up, Down, `w` and `s` choose among the open jobs, and stop at each end.
- `--job` with a job that's still locked starts on First spill, with the same tide and seed, and that first briefing says how many stars the job needs.
- The score counts a duck that slipped under once, however often it did and in whichever direction.
- "New best" is for a first score, even 0, or a higher one. It's judged against this game's bests, and those that the save found in the logbook.
- A job that another game's saved stars had already opened isn't announced on the score. It shows as open at the next briefing.
- Each round of a sitting has the seed after the last one's, even if that one was abandoned. After the largest seed comes the smallest.
- The score's options show whole, on one row, at 80 by 24. In a terminal that's too narrow for that, they wrap.
- After the score, the briefing has the first job that the round opened chosen, or else the same job, and the same tide. Starting again from a pause keeps both.
- The logbook is read at the start, and again at each save. A save writes every best that the game has, so it makes up for earlier saves that failed.
- An empty file isn't a logbook. The game makes no folders, so a logbook whose folder is missing has nowhere to go.
- A save waits up to 3 seconds for another game's, and then counts as failed.
- From when trouble with the logbook is found until a save succeeds, the briefing and the score say "Scores aren't being saved". A logbook that can be read but not written is found out at the first save.
