# Two Tugs, Many Ducks

This is a game for the terminal. A cracked container is spilling 200 rubber ducks into a tidal bay. You steer two tugs, one with each hand, and a floating barrier called a boom trails between them. Gather the ducks in its pocket, and tow them into the harbor's pen before the ebb carries them out to sea. If you tow too fast, they slip underneath.

A round lasts three minutes, and your score is the number of ducks that you pen.

```
Afloat 25   Penned 0    Gone to sea 0    To spill 175  Flood ← 0.2 kn  2:52
Boom  1.8 kn ■■■■■■■■■·┃····· Limit 2.0 kn           Mouth 15/26 m
▒░░░░░░░░░░░░░░░░░░░░░░░░░░░░░░░░░░░░░░░░░░░░░░░░░░░░░░░░░░░░░░░░░░░░░░░░░░░░░░░
▒░░░░░░░░░░░░░░░░░░░░░░░░░░░░░░▀▀  ▀▀▀▀▀░░░░░░░░░░░░░░░░░▀▀▀▀▀     ▀▀▀▀▀▀░░░░░░░
▒░░░░░░░░░░░░░░░░░░░░░░░░░▀▀        ~        ║║║║║║▄▄
▒░░░░░░░░░░░░░░░░░░░▀▀▀                    ~  ▀▀║║║║║║
▒▒▒PEN▒▒▒▒▒▒▒▒▒▒▒▒▒▒                              ▀▀▀  ~
▒▀▀▀▀▀▀▀▀▀▀▀▀▀▀▀▀▀▀                                                    ~
▒       ┊              ~                   ~                 ~             ~
▒       ┊                                        22  ▄▄▖
▒       ┊                                    2    ⣀⡠⠴█L██→→
▒       ┊                  ~                   ⣠⠖⠋⠁2 ▀▀▘2             ~      ~
▒       ┊                  ~              ~  ⢀⠞⠁ 22 22   2~                  SEA
▒       ┊                      ~             ⡎ 2 2     2              ~       ~
▒       ┊                               ~    ⡇               ~        ~
▒       ┊                               ~    ⠱⡀  2              ~~
▒       ┊                                     ⠈⠢⣄⡀   ▄▄▖             ~
▒       ┊                 ~ ~~            ~      ⠉⠓⠲⠤█R██→→          ~
▒▄▄▄▄▄▄▄▄▄▄▄▄▄▄▄▄▄▄                        ~     ~   ▀▀▘                      ~
▒▒▒▒▒▒▒▒▒▒▒▒▒▒▒▒▒▒▒▒
▒▒▒▒▒▒▒▒▒▒▒▒▒▒▒▒▒▒▒░░░▄▄▄▄               ~                                ▄▄▄▄▄▄
▒░░░░░░░░░░░░░░░░░░░░░░░░░░░░▄▄▄▄                     ~      ▄▄▄▄▄▄░░░░░░░░░░░░░
▒░░░░░░░░░░░░░░░░░░░░░░░░░░░░░░░░░░░░░░░░░░░░░░░░░░░░░░░░░░░░░░░░░░░░░░░░░░░░░░░
L wasd →→       R ijkl →→       e u stop one  Space stop both  p pause
```

`L` and `R` are the tugs, and each `2` is a duck. The top row counts the ducks, including those that are still to spill, and gives the tide and the time left. The second row has the boom's speed through the water, and the width of its mouth, which is the gap between the tugs. The bottom row has each tug's orders.

## Your first round
Build the game with the Stet toolchain, and start it in a terminal of at least 80 by 24.

    stet build
    tmp/main --seed 2

The seed fixes the currents, so that these keys bring in about two dozen ducks. Press Enter to cast off, and follow the clock at the top right. It's fine to be a second late.

| At | Type | What happens |
|-|-|-|
| 3:00 | `ddll` | Both tugs head east at two notches of speed, through the first ducks. |
| 2:48 | Space | Both stop, and more ducks drift by. |
| 2:38 | `aajj` | Both head west for the harbor, and the boom swings round behind them. |
| 2:17 | Space | Both stop at the net, and by 2:10 the harbor has drawn the load into the pen. |

Then type `ddll` to go out for more. One notch is too slow to leave the net.

## The keys
| | North, west, south, east | Stop |
|-|-|-|
| Left tug | `w` `a` `s` `d` | `e` |
| Right tug | `i` `j` `k` `l`, or the arrows | `u` |

Tap the keys, and don't hold them. Each tap adds a notch of speed that way, up to three, and the tug keeps going. On a slanting course the larger of its two orders sets the speed, and the arrows off its bow show that. Space stops both tugs.

`p`, Esc or `q` pauses, and from there Enter carries on, `r` starts again and `q` quits. At the briefing before a round, Up and Down or `w` and `s` choose the job, and `1`, `2` and `3` choose the neap, mean or spring tide, each with a stronger ebb than the last.

## Towing well
- Run out past the ducks, open the mouth, and tow home. A wide mouth gathers more, but slows the tugs.
- Wherever a whole link of the boom goes over 2.0 knots through the water, it turns to foam (`≈`), and ducks start to slip under.
- Two notches is safe for a straight tow in open water, with the boom trailing behind. That holds on any heading and at any tide, whatever the load and the mouth. Ease off in and just after a turn, against the land and at the harbor's mouth, since the boom can then move faster through the water than the tugs do.
- The sea's edge looks like open water, but it holds the tugs as land does. Late in the ebb, stopped tugs drift to it, and the water that runs past them can take the load under the boom.
- Ducks hold the boom open, so at one notch in open water a tangle won't wring them out. A full loop holds the tugs back, and steering back slackens it.
- To unload, bring the tugs up to the net and wait. Behind a narrow mouth, the boom can fold shut on ducks and hide them. A duck that has been within 5 m of the net for 5 seconds is held, and the bottom row then says, for example, "13 ducks held: drive the tugs apart". Drive them apart along the net until the message goes. Held ducks still count as afloat.

## The jobs
A round earns one, two or three stars for 60, 110 or 160 penned ducks. Each job keeps a best score for each tide, and the stars of those twelve bests add up to yours, 36 at most.

| Job | Opens at | What's different |
|-|-|-|
| First spill | the start | Nothing. It's the round above. |
| North wind | 1 star | Ducks drift south at 0.2 knots, except in the harbor. |
| Worn boom | 3 stars | The limit is 1.5 knots. It's one notch that's safe for a straight tow, and a tangle may lose its load. |
| Night shift | 6 stars | Afloat ducks show only within 15 m of a tug, and drift north at 0.3 knots, except in the harbor. |

## Options
| Option | What it does |
|-|-|
| `--job NAME` | Starts with `first-spill`, `north-wind`, `worn-boom` or `night-shift` chosen, if your stars have opened it |
| `--tide NAME` | Starts with `neap`, `mean` or `spring` chosen |
| `--seed N` | Starts with the same currents each time |
| `--logbook PATH` | Keeps the best scores in another file, in a folder that exists |

You can give them in any order, and the briefing's keys still change the job and the tide. If the job is locked, the briefing says so and has First spill chosen.

Each score gives the options for its round, under "Play this round again:". Start the game with them to get the same job, tide and currents. A friend can too, if they have the stars for that job.

    tmp/main --job first-spill --tide mean --seed 7

The game scales to fit the terminal, and looks best with 256 colors. It keeps time with a key held down up to about 1000 by 270, or less on a slow computer. Beyond that, keys come faster than it can draw, and the round stalls.

## The logbook
Your bests are saved in `~/.two-tugs-logbook` as soon as a round ends. The game can reach no other file, apart from one that `--logbook` names, and the hidden ones that a save briefly puts beside the logbook. Games can share a logbook, and each save keeps the higher scores.

If the file is damaged, isn't a logbook, or can't be read or written, the game leaves it alone and says "Scores aren't being saved". Your bests then last until you quit. Quitting doesn't try a failed save again, and only finishing another round does. To start afresh, move the file away.

A save follows a symbolic link, but it parts a logbook from its hard links, with no warning. The other names keep the old scores.

## What's proved, and what's only tested
`stet prove` checks the proofs, which hold on every job, and `stet test --scripts` runs the tests. The proofs don't rule out a panic, such as for a speed that isn't a finite number.

The boom is a chain of 20 links, and the game moves in ticks, 20 to a second. The proved rules under the first three headings hold because they're checked on every tick. The physics proposes moves, and one that would break a rule is refused. If no move will do, the tugs, the boom and the ducks stand still for that tick.

### Slipping under the boom
**Proved.** A duck crosses a link only when that link's measured speed is over the limit, which is 1.5 knots on Worn boom and otherwise 2.0. So while no link is over the limit, the only way out of the pocket is through its mouth.

**Only tested.** Measuring a link's speed, and telling whether a duck has crossed it, are compared with separate versions in whole rounds of wild steering. Those rounds also check that the very spot where a duck crosses is over the limit. Other tests show that ducks go under by degrees from 2.1 to 2.7 knots, or 1.6 to 2.2 on Worn boom, and that the score counts each of them once.

### Safe towing
**Proved.** Safe towing in open water puts no duck under the boom, whatever the load, and doesn't move the boom faster than the limit. Safe towing is a straight tow at up to two notches, or any orders of up to one. On Worn boom it's only a straight tow at one. A boom that other towing has put over the limit is covered again once it's back within it.

**Only tested.** The proof doesn't cover telling where the open water is, or that a tow is straight with the boom behind it. Nor does it say that the tugs keep moving. The tests try these:
- Straight tows at two notches go on all 16 headings, with mouths from 3 to 22 m, at flood, slack and ebb, and with the pocket up to 45° off dead astern. Those with it dead astern or closed go on to the end of a spring ebb. A load is kept in either wind, and Worn boom is towed at one notch on all 8 headings.
- Random loads of up to 200 ducks keep moving when they're towed straight from rest, or worked and let go as a loop at one notch.
- A loop that's pulled tight keeps its load, which still shows as a raft, and the tugs can steer back out. A fold that closes on a duck doesn't put a drifting boom over the limit.
- Random orders of one notch lose no duck in open water, on every job but Worn boom. With the land included, at most 1 of 100 such runs on the neap tide loses ten ducks.

### The tugs, the boom and the land
**Proved.** The tugs are never more than the boom's 26 m apart, and the boom never measures more than 28 m along its links. While neither tug is above two notches, a moving boom never reads over 10 knots. No tick leaves a duck, or the middle of a tug, on land.

**Only tested.** A boom that stands still reads the current, and it's only tested that the current is under 10 knots. The proofs don't say where the land and the pen are. Tests ram loads into the quay, the container and the net, and shove ducks into the coast's crevices. They check that no duck hops over land, that the tugs and the boom stay in the bay and out of the pen, and that refused moves don't jam the tugs. Others show that the boom bellies, that a wide mouth drags harder, and that with no orders it stays at 1.0 knot or less for a round's first two seconds.

### Counting ducks, and the end of a round
**Proved.** Every duck that has spilled is counted once, as afloat, penned or gone to sea, and with those in the container they always make 200. A duck that's penned or gone to sea stays so. The number of held ducks is that of the ones that have been afloat within 5 m of the net for the last 5 seconds of play. A round is over after at most 3,600 ticks of play, or as soon as the container is empty and no duck is afloat. The game moves on to the score then, and no sooner.

**Only tested.** Tests cover measuring the distance to the net, the tide, and the spill of 25 ducks every 15 seconds. They check the wind's speed, and that it leaves the harbor, the tugs and the boom alone. A scripted skipper shows that careful towing beats racing and dawdling. It averages within 10 of 144, 140 and 90 ducks on the three tides of First spill. On the neap tide it averages under 110 on each other job, where a better course or mouth averages 110 or more.

### The keys, the screen and the clock
**Proved.** An order moves its own tug's orders one notch, up to three, or stops it, and doesn't change the other's. During a round, only a hand's own keys and Space change its tug's orders, which stand until they're changed, even through a pause. The gauge's speed is that of the fastest link, and its verdict is TOO FAST exactly when that's over the limit. So no duck slips under without that verdict.

**Only tested.** Which order each key gives is only tested, as is pressing Esc and a steering key together. So is everything on the screen, including the gauge, the limit, the foam, what shows at night, the briefing and the score. The number of held ducks there is compared with a separate count, and driving the tugs apart is shown to free one such load. A round plays 20 ticks a second with frames that take up to 0.9 seconds, and doesn't make up for a pause or a suspension. test/held_key.py holds a key down in the built game at 400 by 110 and 560 by 150, and the limit of 1000 by 270 was measured by hand.

### Stars, jobs and options
**Proved.** A best score changes only when a round of its own job and tide ends with more ducks penned, or the logbook has a higher one. While the game runs, none is lost or lowered. The star total is that of the twelve bests, and no job is chosen or played until the total has reached its 1, 3 or 6.

The game starts at the briefing, on the tide that `--tide` names and on the job that `--job` names if it's open. Otherwise it's the neap tide and First spill. The same job, tide and seed always give a round the same start, and none of the three changes until you leave the round or its score.

**Only tested.** Tests cover choosing an open job with the keys, reading all four options, and writing them on the score, where the longest fit on one row at 80 by 24. A new start with a score's options plays the same round, even if the game picked the seed or rounds were abandoned first.

### Saving
**Proved.** Only a save changes a file. Starting the game doesn't, with any options, and nor does any key. A save is tried in the tick that ends a round, and in no other. Merging your bests into a logbook keeps the higher score for every job and tide, and refuses anything that doesn't read as a logbook.

**Only tested.** The proofs don't cover loading your bests, giving a save the round's score, reading the old file, noticing damage, leaving a refused file alone or getting the new one safely onto the disk. In the tests, no saved best is lost or lowered when games save together, are killed, lose power or meet a failing disk. A logbook that's cut short or has any one bit changed is left as it is, like any other file. slow/logbook.py plays whole rounds in the built game, with logbooks of every kind.
