# Two Tugs, Many Ducks

A game for the terminal. A cracked container is spilling 200 rubber ducks into a tidal bay. Steer two tugs with a floating boom between them, and ease the ducks into the harbor's pen in the three minutes before the ebb has run out.

```
Afloat 25   Penned 0    Gone to sea 0    To spill 175  Flood ← 0.2 kn  2:52
Boom  1.8 kn ■■■■■■■■■·┃····· Limit 2.0 kn           Mouth 15/26 m
▒░░░░░░░░░░░░░░░░░░░░░░░░░░░░░░░░░░░░░░░░░░░░░░░░░░░░░░░░░░░░░░░░░░░░░░░░░░░░░░░
▒░░░░░░░░░░░░░░░░░░░░░░░░░░░░░░▀▀  ▀▀▀▀▀░░░░░░░░░░░░░░░░░▀▀▀▀▀     ▀▀▀▀▀▀░░░░░░░
▒░░░░░░░░░░░░░░░░░░░░░░░░░▀▀        ~        ║║║║║║▄▄
▒░░░░░░░░░░░░░░░░░░░▀▀▀                    ~  ▀▀║║║║║║
▒▒▒PEN▒▒▒▒▒▒▒▒▒▒▒▒▒▒                              ▀▀▀  ~
▒▀▀▀▀▀▀▀▀▀▀▀▀▀▀▀▀▀▀                                                    ~
▒       ┊              ~                   ~                 ~             ~
▒       ┊                                        22  ▄▄▖
▒       ┊                                    2    ⣀⡠⠴█L██→→
▒       ┊                  ~                   ⣠⠖⠋⠁2 ▀▀▘2             ~      ~
▒       ┊                  ~              ~  ⢀⠞⠁ 22 22   2~                  SEA
▒       ┊                      ~             ⡎ 2 2     2              ~       ~
▒       ┊                               ~    ⡇               ~        ~
▒       ┊                               ~    ⠱⡀  2              ~~
▒       ┊                                     ⠈⠢⣄⡀   ▄▄▖             ~
▒       ┊                 ~ ~~            ~      ⠉⠓⠲⠤█R██→→          ~
▒▄▄▄▄▄▄▄▄▄▄▄▄▄▄▄▄▄▄                        ~     ~   ▀▀▘                      ~
▒▒▒▒▒▒▒▒▒▒▒▒▒▒▒▒▒▒▒▒
▒▒▒▒▒▒▒▒▒▒▒▒▒▒▒▒▒▒▒░░░▄▄▄▄               ~                                ▄▄▄▄▄▄
▒░░░░░░░░░░░░░░░░░░░░░░░░░░░░▄▄▄▄                     ~      ▄▄▄▄▄▄░░░░░░░░░░░░░
▒░░░░░░░░░░░░░░░░░░░░░░░░░░░░░░░░░░░░░░░░░░░░░░░░░░░░░░░░░░░░░░░░░░░░░░░░░░░░░░░
L wasd →→       R ijkl →→       e u stop one  Space stop both  p pause
```

## Running it

    stet build
    tmp/main              # or, say, tmp/main --job north-wind --tide mean

| Option | What it does |
|-|-|
| `--job NAME` | Starts with `first-spill`, `north-wind`, `worn-boom` or `night-shift` chosen, if your stars have opened it |
| `--tide NAME` | Starts with `neap`, `mean` or `spring` chosen |
| `--seed N` | Starts with the same currents each time |
| `--logbook PATH` | Keeps the best scores in another file |

They go in any order. The briefing's keys still change the job and the tide. If the job is locked, the briefing says so and has First spill chosen.

It's best at 80 by 24 or larger, with 256 colors, and scales to fit the terminal. It keeps time with a key held down up to about 1000 by 270, or less on a slow computer. Beyond that, keys come faster than it can draw, and the round stalls.

| | North, west, south, east | Stop |
|-|-|-|
| Left tug | `w` `a` `s` `d` | `e` |
| Right tug | `i` `j` `k` `l`, or the arrows | `u` |

Tap the keys, and don't hold them. Each tap adds a notch of speed that way, up to three, and the tug keeps going. On a slanting course the larger of its two orders sets the speed, and the arrows off its bow show that. Space stops both tugs. `p`, Esc or `q` pauses, and from there `q` quits and `r` starts again. Before a round, Up and Down or `w` and `s` choose the job, and `1`, `2` and `3` choose a stronger or weaker ebb.

- Each `2` is a duck. Run out past them, open the mouth, and tow home. A wide mouth gathers more, but slows the tugs.
- Two notches is safe for a straight tow in open water, on any heading and at any tide, whatever the load and the mouth, with the boom trailing behind. Ease off in and just after a turn, against the land and at the harbor's mouth, since the boom can then move faster through the water than the tugs do.
- Ducks hold the boom open, so at one notch in open water a tangle won't wring them out. A full loop holds the tugs back, and steering back slackens it.
- Wherever a whole link of the boom goes over 2.0 knots through the water it turns to foam (`≈`), and ducks start to slip under.
- Bring the tugs up to the net and wait a moment. The harbor draws the load into the pen.
- Waiting isn't enough behind a narrow mouth, where the boom can fold shut on ducks and hide them. A duck that has been within 5 m of the net for 5 seconds is held, and the bottom row then says, for example, "13 ducks held: drive the tugs apart". Drive them apart along the net until the fold has pulled out and the message goes. Held ducks still count as afloat.

## The jobs
60, 110 and 160 penned ducks earn one, two and three stars. Each job keeps a best score for each tide, and the stars of those twelve bests add up to yours, 36 at most.

| Job | Opens at | What's different |
|-|-|-|
| First spill | the start | Nothing. It's the round above. |
| North wind | 1 star | Ducks drift south at 0.2 knots, except in the harbor. |
| Worn boom | 3 stars | The limit is 1.5 knots. It's one notch that's safe for a straight tow, and a tangle may lose its load. |
| Night shift | 6 stars | Afloat ducks show only within 15 m of a tug, and drift north at 0.3 knots, except in the harbor. |

## Playing a round again
Each score gives the options for its round, under "Play this round again:".

    --job north-wind --tide mean --seed 7

Start the game with them, or send them to a friend, to get the same job, tide and currents. Your friend needs the stars for that job too.

## The logbook
Your bests are saved in `~/.two-tugs-logbook` as soon as a round ends. `--logbook PATH` uses another file, in a folder that exists. The game can reach no other file, apart from the hidden ones that a save briefly puts beside the logbook.

Games can share a logbook, and each save keeps the higher scores. If the file is damaged, isn't a logbook, or can't be read or written, the game leaves it alone and says "Scores aren't being saved". Your bests then last until you quit. To start afresh, move the file away.

## What's proved
These hold on every job. The limit is 1.5 knots on Worn boom, and 2.0 on the others. The boom is a chain of 20 links, and the game moves in ticks, 20 to a second. The proofs don't rule out a panic, such as for a speed that isn't a finite number.

The first six rules are checked on every tick. The physics proposes moves, and one that would break a rule is refused. If no move will do, the tugs, the boom and the ducks stand still for that tick.

- A duck crosses a link of the boom only when that link's measured speed is over the limit. So while no link is over the limit, the only way out of the pocket is through its mouth. That the very spot where it crosses is over the limit too is only tested.
- Safe towing in open water puts no duck under the boom, whatever the load, and doesn't move the boom faster than the limit. That's a straight tow at up to two notches, or any orders of up to one. On Worn boom it's only a straight tow at one. A boom that other towing has put over the limit is covered again once it's back within it. Telling where the open water is, and that a tow is straight with the boom behind it, are only tested.
- The tugs are never more than the boom's 26 m apart.
- The boom never measures more than 28 m along its links.
- While neither tug is above two notches, a moving boom never reads over 10 knots. One that stands still reads the current, and it's only tested that the current is slower than that.
- No tick leaves a duck, or the middle of a tug, on land.
- The gauge's speed is that of the fastest link, and its verdict is TOO FAST exactly when that's over the limit. So no duck slips under without that verdict. Putting them and the limit on the screen is only tested.
- Every duck that has spilled is counted once, as afloat, penned or gone to sea, and those and the ones in the container always make 200.
- A duck that's penned or gone to sea stays so.
- Each tick adds to the time of every duck that's afloat within 5 m of the net, and sets any other's back to nothing. The number of held ducks is that of the ones at 5 seconds or more. Measuring that distance, and putting the number on the screen, are only tested.
- An order moves its own tug's orders one notch, up to three, or stops it, and doesn't change the other's. During a round, no key but a hand's own and Space changes its tug's orders. Orders stand until they're changed, even through a pause. Which order each key gives is only tested.
- A round is over after at most 3,600 ticks of play, or as soon as the container is empty and no duck is afloat. The game moves on to the score then, and no sooner.
- A best score changes only when a round of its own job and tide ends with more ducks penned, or the logbook has a higher one. While the game runs, none is lost or lowered.
- The star total is that of the twelve bests, and no job is chosen or played until the total has reached its 1, 3 or 6. That the keys can choose an open job is only tested.
- The game starts at the briefing, on the tide that `--tide` names and on the job that `--job` names if it's open. Otherwise it's the neap tide and First spill. Reading the names, and loading your bests and stars from the logbook, are only tested.
- The same job, tide and seed always give a round the same start, and none of the three changes until you leave the round or its score. Writing them on the score as options, and reading those back, are only tested.
- Starting the game, with any options, changes no file. Nor does any key. Only a save does.
- A save is tried in the tick that ends a round, and in no other tick. That it's given that round's score is only tested.
- Merging your bests into a logbook keeps the higher score for every job and tide, and refuses anything that doesn't read as a logbook. The rest of a save is only tested: reading the old file, noticing damage, leaving a refused file alone and getting the new one safely onto the disk.

## What's only tested
- Measuring a link's speed, and the geometry that says whether a duck has crossed it. Whole rounds of wild steering are checked against a separate version of both, and against the speed of the spot where each duck went under.
- Where the land and the pen are, that no duck hops over land within a tick, and that the tugs and the boom stay out of the pen and inside the bay. Loaded booms are rammed into the quay's corners, the container and the net, and ducks are shoved into the coast's crevices.
- That refused moves don't jam the tugs, in those same rounds and rammings, and with a boom that's crumpled against the net.
- That a fold closing on a duck doesn't put a drifting boom over the limit, at any tide.
- That safe towing keeps moving, and doesn't keep its ducks by standing still. Drawn loops of up to 200 ducks are worked and let go at one notch, and drawn loads as large are towed straight from rest on every job, behind mouths from crossed to 22 m.
- That one notch in open water never puts the boom over the limit or a duck under it, with drawn orders, loads and tides, on every job but Worn boom. On the neap tide, land and all, at most 1 of 100 drawn runs loses ten ducks.
- That a loop which is pulled tight keeps its load, that the load still shows as a raft, and that the tugs can steer back out.
- That two notches is safe for a straight tow in open water: on all 16 headings, with mouths from 3 to 22 m, at flood, slack and ebb, and with the pocket starting up to 45° off dead astern. With it dead astern or closed, that goes on to the end of a spring ebb, with 16 sets of eddies. A load is kept in either wind. On Worn boom, one notch is safe on all 8 headings.
- That ducks go under by degrees from 2.1 to 2.7 knots, or 1.6 to 2.2 on Worn boom, that the score counts each of them once, and that 25 spill every 15 seconds.
- That the boom bellies, that a wide mouth drags harder, and that careful towing beats racing and dawdling, with a scripted skipper who averages about 144, 140 and 90 ducks on the three tides of First spill. On the neap tide it averages under 110 on each other job, where a better course or mouth averages over 110.
- That with no orders the boom stays at 1.0 knot or less for a round's first two seconds, with drawn jobs, tides and seeds.
- That the screen has the true number of held ducks whenever there are any, and only then, with drawn loads at the net on every job. That it shows whole at 80 by 24, clear of the gauges and the bay, and that driving the tugs apart frees one such load.
- That a round keeps time with frames that take up to 0.9 seconds, and doesn't make up for a pause or a suspension. test/held_key.py holds a key down in the built game, at 400 by 110 and 560 by 150. The limit of 1000 by 270 was measured by hand.
- The wind's speed, and that it leaves the harbor, the tugs and the boom alone.
- That no saved best is lost or lowered when games save together, are killed, lose power or meet a failing disk. That a logbook which is cut short or has any one bit changed is left as it is, like any other file. slow/logbook.py plays whole rounds in the built game, with logbooks of every kind.
- That a new start with a score's options plays the same round, also when the game drew the seed or rounds were abandoned first, and that the longest options fit on one row at 80 by 24.
- That Esc and a steering key both count when they're pressed together.
- The tide, the timer that plays 20 ticks a second, `--seed`, `--logbook` and everything on the screen. That includes the gauge at the limit and a tenth over it, which links have foam, what shows at night, the list of jobs, why a locked one wasn't chosen, "New best", the jobs that a round opened, the arrows off each bow, the stars and the score of a round that ends early.
