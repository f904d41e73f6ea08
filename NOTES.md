# Notes

## Open questions
None.

## Rules that must always hold
1. A duck gets under the boom only at a spot that's moving through the water faster than the limit on the screen.
2. The tugs are never farther apart than the boom is long.
3. Every duck that has spilled is counted once: as afloat, penned or gone to sea.
4. A penned duck stays penned, and one that has gone to sea never comes back.
5. Each hand's keys steer only that hand's tug.
6. Tugs and ducks stay off the land.
7. Every round ends, and careful towing pens more ducks than racing or doing nothing.
8. Two notches keeps the boom within the limit on a straight tow in open water, on any heading and at any moment of any tide, while it trails behind.
9. In open water, with neither tug above one notch, no duck goes under because the boom squeezed it or snagged on it. On the neap tide, land and all, at most 1 in 100 drawn runs at one notch loses ten ducks or more.
10. The boom never measures more than 28 m along its links, and no tangle jams the tugs.
11. In a round where neither tug is ever above two notches, the gauge never reads over 10 knots. It always shows the true speed.

## Other rules
- The speed of each of the boom's 20 links is that of its slowest spot, to the nearest tenth of a knot. So a link that swings about one end holds its ducks. The gauge shows the fastest link. Exactly 2.0 holds every duck.
- A cell that a fast link shares with a slow one shows foam. A tug hides the boom that's under its hull, foam and all, though the gauge still warns.
- Over the limit, ducks go under by degrees: a few at 2.1 knots, and all of them from 2.7.
- A round ends at low water, or sooner if the container is empty and no duck is afloat. Ducks that are left at low water stay counted as afloat, and score nothing.
- The container spills 25 ducks every 15 seconds until it's empty.
- The three notches are 0.8, 1.65 and 3.5 knots through the water on any heading, less the boom's drag. The harbor draws at 1.2 knots, so it takes two notches to leave the net.
- A stopped tug drifts with the water. Tugs and the boom can't enter the pen or leave the bay, and hitting land does no damage.
- Tugs bump each other, but pass over ducks and over the boom.
- Ducks take up room, and hold the boom open. A loop or fold that closes on them stops closing, and may hold the tugs back until they steer back. They pack down to 0.5 m apart in an open pocket, and swell to 1.1 m over some seconds while the boom crosses itself.
- If one tug drags the boom out straight past the other, the pocket unrolls, and its load spills from the mouth.
- Ducks in the container are shown apart, as "To spill". Each is counted from when it spills.
- The scripted skipper in src/game.tests averages within 10 ducks of 144, 140 and 90 on the three tides, and a round plays at 20 ticks a second with all 200 ducks afloat.
- Alt and a key counts as Esc, since a terminal sends them alike. The key itself then counts only if it steers.
- 60, 110 and 160 penned ducks earn one, two and three stars. The best score on each tide lasts until the program ends, and nothing is saved.
