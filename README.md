# Two Tugs, Many Ducks

A game for the terminal. A cracked container is spilling 200 rubber ducks into a tidal bay. Steer two tugs with a floating boom between them, and ease the ducks into the harbor's pen in the three minutes before the ebb has run out.

```
Afloat 25   Penned 0    Gone to sea 0    To spill 175  Flood ← 0.2 kn  2:52
Boom  1.8 kn ■■■■■■■■■·┃····· Limit 2.0 kn           Mouth 15/26 m
▒░░░░░░░░░░░░░░░░░░░░░░░░░░░░░░░░░░░░░░░░░░░░░░░░░░░░░░░░░░░░░░░░░░░░░░░░░░░░░░░
▒░░░░░░░░░░░░░░░░░░░░░░░░░░░░░░▀▀  ▀▀▀▀▀░░░░░░░░░░░░░░░░░▀▀▀▀▀     ▀▀▀▀▀▀░░░░░░░
▒░░░░░░░░░░░░░░░░░░░░░░░░░▀▀        ~        ║║║║║║▄▄
▒░░░░░░░░░░░░░░░░░░░▀▀▀                    ~  ▀▀║║║║║║
▒▒▒PEN▒▒▒▒▒▒▒▒▒▒▒▒▒▒                              ▀▀▀  ~
▒▀▀▀▀▀▀▀▀▀▀▀▀▀▀▀▀▀▀                                                    ~
▒       ┊              ~                   ~                 ~             ~
▒       ┊                                        22  ▄▄▖
▒       ┊                                    2    ⣀⡠⠴█L██→→
▒       ┊                  ~                   ⣠⠖⠋⠁2 ▀▀▘2             ~      ~
▒       ┊                  ~              ~  ⢀⠞⠁ 22 22   2~                  SEA
▒       ┊                      ~             ⡎ 2 2     2              ~       ~
▒       ┊                               ~    ⡇               ~        ~
▒       ┊                               ~    ⠱⡀  2              ~~
▒       ┊                                     ⠈⠢⣄⡀   ▄▄▖             ~
▒       ┊                 ~ ~~            ~      ⠉⠓⠲⠤█R██→→          ~
▒▄▄▄▄▄▄▄▄▄▄▄▄▄▄▄▄▄▄                        ~     ~   ▀▀▘                      ~
▒▒▒▒▒▒▒▒▒▒▒▒▒▒▒▒▒▒▒▒
▒▒▒▒▒▒▒▒▒▒▒▒▒▒▒▒▒▒▒░░░▄▄▄▄               ~                                ▄▄▄▄▄▄
▒░░░░░░░░░░░░░░░░░░░░░░░░░░░░▄▄▄▄                     ~      ▄▄▄▄▄▄░░░░░░░░░░░░░
▒░░░░░░░░░░░░░░░░░░░░░░░░░░░░░░░░░░░░░░░░░░░░░░░░░░░░░░░░░░░░░░░░░░░░░░░░░░░░░░░
L wasd →→       R ijkl →→       e u stop one  Space stop both  p pause
```

## Running it

    stet build
    tmp/main              # or tmp/main --seed 7, to start with the same currents each time

It's best at 80 by 24 or larger, with 256 colors, and scales to fit the terminal.

| | North, west, south, east | Stop |
|-|-|-|
| Left tug | `w` `a` `s` `d` | `e` |
| Right tug | `i` `j` `k` `l`, or the arrows | `u` |

Tap the keys, and don't hold them. Each tap adds a notch of speed that way, up to three, and the tug keeps going. On a slanting course the larger of its two orders sets the speed, and the arrows off its bow show that. Space stops both tugs. `p`, Esc or `q` pauses, and from there `q` quits and `r` starts again. Before a round, `1`, `2` and `3` choose a stronger or weaker ebb.

- Each `2` is a duck. Run out past them, open the mouth, and tow home. A wide mouth gathers more, but slows the tugs.
- Two notches is safe for a straight tow in open water, on any heading, with the boom trailing behind. Watch the gauge when you turn, brush the land or enter the harbor, where the boom can move faster through the water than the tugs do.
- Wherever the boom goes over 2.0 knots through the water it turns to foam (`≈`), and ducks start to slip under.
- Bring the tugs up to the net and wait a moment. The harbor draws the load into the pen.

## What's proved
- A duck crosses a link of the boom only when that link's speed is over 2.0 knots. So while the whole boom is within the limit, the only way out of the pocket is through its mouth.
- The tugs are never more than the boom's 26 m apart.
- Every duck that has spilled is counted once, as afloat, penned or gone to sea, and those and the ones in the container always make 200.
- A duck that's penned or gone to sea stays so.
- An order moves its own tug's orders one notch, or stops it, and doesn't change the other's. During a round, only a hand's own keys and Space give its tug orders. They stand through a pause and through every tick, even one that's snagged or refused.
- A round is over after at most 3,600 ticks, which is three minutes.

The first two hold because they're checked on every tick: the physics proposes moves, and one that would break a rule is refused.

## What's only tested
- Measuring a link's speed, and the geometry that says whether a duck has crossed it. Whole rounds of wild steering are checked against a separate version of both.
- That refused moves don't jam the tugs, and that tugs and ducks stay off the land.
- That the boom bellies, that a wide mouth drags harder, and that careful towing beats racing and dawdling.
- The tide, the keys and everything on the screen, including the gauge and its limit.
