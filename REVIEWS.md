# Reviews

## 2027-01-09, at 163be89

### Bug: at one notch in open water, a tight loop that's let go throws ducks under the boom
**Input.** Start with `--job north-wind --tide mean --seed 545`, with a logbook that has a star. Press Enter with the first keys. Type each later run of keys in the tick when the clock first shows its time, as `replay` in src/replays.tests does. Neither tug is ever above one notch.

    3:00=dl 2:54=s 2:53=w 2:52=e 2:49=w 2:48=e 2:45=i 2:36=d 2:35=e 2:31=wk 2:30=ei 2:27=k
    2:26=i 2:25=k 2:24=u 2:23=wi 2:22=eu 2:21=d 2:20=el 2:19=u 2:18=w 2:17=e 2:13=l 2:12=u
    2:11=i 2:10=du 2:09=e 2:08=l 2:07=u 2:05=i 2:04=u 2:00=i 1:59=lk 1:58=u 1:57=i 1:56=wu
    1:55=e 1:48=a 1:47=dwj 1:46=au 1:45=ei 1:44=u 1:42=a 1:41=dwj 1:40=asu 1:39=e 1:38=w
    1:37=as 1:36=j 1:35=eu 1:32=wj 1:31=as 1:30=dd 1:14=aa 1:11=ddll 1:10=jj 1:09=aa
    1:08=ddli 1:06=jk 1:05=i 1:04=llkk 1:00=aaw

Up to 1:31 this only holds the boom across the spill. From 1:30 the tugs close on the load and pull the loop tight, and at 1:04 the right tug steers out of it.

**Right answer.** No duck goes under. NOTES.md's rule 9 says that in open water, at one notch, none does because the boom squeezed it or snagged on it. README.md says that "at one notch in open water a tangle won't wring them out", and that steering back slackens a loop.

**What it did.** At 1:03 the gauge jumped from 0.6 to 3.4 knots, over four times the tugs' ordered speed, and 25 ducks went under within a second. The boom had been in open water for nearly two minutes. The score said "25 slipped under the boom".

It happens to a new player too. With `--seed 300` (First spill, neap tide), these keys reach 2.4 knots at 0:49 and lose 4 ducks:

    3:00=dl 2:53=s 2:52=w 2:51=e 2:47=d 2:46=aw 2:45=ei 2:44=d 2:43=e 2:41=w 2:40=e 2:37=d
    2:36=aw 2:35=e 2:28=j 2:27=l 2:26=j 2:25=u 2:23=l 2:22=u 2:19=i 2:18=u 2:14=i 2:13=u
    2:06=ali 2:05=eu 2:02=w 2:01=e 1:55=w 1:54=e 1:48=i 1:47=u 1:43=l 1:42=ji 1:41=u 1:39=a
    1:38=e 1:37=i 1:36=u 1:31=w 1:30=dsi 1:27=aasjkk 1:24=ddwwlii 1:15=aassjkk 1:06=wi
    1:03=wllk 0:55=jjii 0:54=sk 0:53=ddwli 0:52=ajk 0:51=i 0:50=all 0:49=d 0:48=asu

Both were seen in the built game, on a terminal. It's rare, and needs a heavy tangle. Of 1,200 drawn one-notch rounds that tangled the boom, on the three jobs that the rule covers, one went over the limit in open water and none lost a duck there. But searching among other one-notch orders for the last seconds of the 16 with the highest readings lost ducks in 6. Scripts of up to eight steps lost none.

### For the owner to decide
- **A friend's round on a locked job can't be played.** With no logbook, `--job night-shift --tide mean --seed 7` chooses First spill and says why. The ticket says that those options give a friend the same round. This is the open question in NOTES.md.
- **A mistyped logbook folder shows no warning until a round is over.** `--logbook no/such` starts like a new player's game. The score then says "Scores aren't being saved", and that round's best is lost on quitting.
- **The edge of the sea counts as land, and the advice doesn't say so.** Late in the ebb, stopped tugs drift to the east edge and are held there, so the boom reads TOO FAST (2.8 knots on a spring tide) and ducks go under. That's within the rules, but it looks like open water, and the briefing warns only of turns, the land and the harbor's mouth.
- **Worn boom can lose ducks at one notch in open water,** as README.md says. That happened in 3 of 400 tangled rounds, with one or two ducks going under each time.

### Also tried, with no bug found
- About 4,000 scripted rounds on every job and tide, at one to three notches: at the crack, the net and the sea's edge, and with tangled loads. None panicked or jammed the tugs, and straight tows stayed within the limit.
- Whole rounds in the built game with the logbook behind a link or a dangling one, with a long or odd name, and replaced, removed, cut short or relinked during play. Each was saved, or left alone with the warning. slow/logbook.py, which has games save together, passes.
- Bad option values, the longest options on the score, terminals from 1 by 1 to 400 by 110, a held key, Esc with other keys, and piping the game into itself.
- Not tried: real file permissions, since the review ran as root.
