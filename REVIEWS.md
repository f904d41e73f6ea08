# Reviews

## 2027-01-09, at 163be89

### Bug: at one notch in open water, a tight loop that's let go throws ducks under the boom
**Input.** Start with `--job north-wind --tide mean --seed 545`, with a logbook that has a star. Press Enter with the first keys. Type each later run of keys in the tick when the clock first shows its time, as `replay` in src/replays.tests does. Neither tug is ever above one notch.

    3:00=dl 2:54=s 2:53=w 2:52=e 2:49=w 2:48=e 2:45=i 2:36=d 2:35=e 2:31=wk 2:30=ei 2:27=k
    2:26=i 2:25=k 2:24=u 2:23=wi 2:22=eu 2:21=d 2:20=el 2:19=u 2:18=w 2:17=e 2:13=l 2:12=u
    2:11=i 2:10=du 2:09=e 2:08=l 2:07=u 2:05=i 2:04=u 2:00=i 1:59=lk 1:58=u 1:57=i 1:56=wu
    1:55=e 1:48=a 1:47=dwj 1:46=au 1:45=ei 1:44=u 1:42=a 1:41=dwj 1:40=asu 1:39=e 1:38=w
    1:37=as 1:36=j 1:35=eu 1:32=wj 1:31=as 1:30=dd 1:14=aa 1:11=ddll 1:10=jj 1:09=aa
    1:08=ddli 1:06=jk 1:05=i 1:04=llkk 1:00=aaw

Up to 1:31 this only holds the boom across the spill. From 1:30 the tugs close on the load and pull the loop tight, and at 1:04 the right tug steers out of it.

**Right answer.** No duck goes under. NOTES.md's rule 9 says that in open water, at one notch, none does because the boom squeezed it or snagged on it. README.md says that "at one notch in open water a tangle won't wring them out", and that steering back slackens a loop.

**What it did.** At 1:03 the gauge jumped from 0.6 to 3.4 knots, over four times the tugs' ordered speed, and 25 ducks went under within a second. The boom had been in open water for nearly two minutes. The score said "25 slipped under the boom".

It happens to a new player too. With `--seed 300` (First spill, neap tide), these keys reach 2.4 knots at 0:49 and lose 4 ducks:

    3:00=dl 2:53=s 2:52=w 2:51=e 2:47=d 2:46=aw 2:45=ei 2:44=d 2:43=e 2:41=w 2:40=e 2:37=d
    2:36=aw 2:35=e 2:28=j 2:27=l 2:26=j 2:25=u 2:23=l 2:22=u 2:19=i 2:18=u 2:14=i 2:13=u
    2:06=ali 2:05=eu 2:02=w 2:01=e 1:55=w 1:54=e 1:48=i 1:47=u 1:43=l 1:42=ji 1:41=u 1:39=a
    1:38=e 1:37=i 1:36=u 1:31=w 1:30=dsi 1:27=aasjkk 1:24=ddwwlii 1:15=aassjkk 1:06=wi
    1:03=wllk 0:55=jjii 0:54=sk 0:53=ddwli 0:52=ajk 0:51=i 0:50=all 0:49=d 0:48=asu

Both were seen in the built game, on a terminal. It's rare, and needs a heavy tangle. Of 1,200 drawn one-notch rounds that tangled the boom, on the three jobs that the rule covers, one went over the limit in open water and none lost a duck there. But searching among other one-notch orders for the last seconds of the 16 with the highest readings lost ducks in 6. Scripts of up to eight steps lost none.

### For the owner to decide
- **A friend's round on a locked job can't be played.** With no logbook, `--job night-shift --tide mean --seed 7` chooses First spill and says why. The ticket says that those options give a friend the same round. This is the open question in NOTES.md.
- **A mistyped logbook folder shows no warning until a round is over.** `--logbook no/such` starts like a new player's game. The score then says "Scores aren't being saved", and that round's best is lost on quitting.
- **The edge of the sea counts as land, and the advice doesn't say so.** Late in the ebb, stopped tugs drift to the east edge and are held there, so the boom reads TOO FAST (2.8 knots on a spring tide) and ducks go under. That's within the rules, but it looks like open water, and the briefing warns only of turns, the land and the harbor's mouth.
- **Worn boom can lose ducks at one notch in open water,** as README.md says. That happened in 3 of 400 tangled rounds, with one or two ducks going under each time.

### Also tried, with no bug found
- About 4,000 scripted rounds on every job and tide, at one to three notches: at the crack, the net and the sea's edge, and with tangled loads. None panicked or jammed the tugs, and straight tows stayed within the limit.
- Whole rounds in the built game with the logbook behind a link or a dangling one, with a long or odd name, and replaced, removed, cut short or relinked during play. Each was saved, or left alone with the warning. slow/logbook.py, which has games save together, passes.
- Bad option values, the longest options on the score, terminals from 1 by 1 to 400 by 110, a held key, Esc with other keys, and piping the game into itself.
- Not tried: real file permissions, since the review ran as root.

## 2027-01-09, at 91cf344
This review looked where the one above didn't. The code hasn't changed, so that one's bug still stands.

### Bug: a straight tow at two notches can put a full pocket over the limit, and lose ducks
**Input.** Start with `--seed 465` (First spill, neap tide), and type these keys as in the review above:

    3:00=ddll 2:56=e 2:52=jii 2:49=dk 2:47=j 2:45=el 2:41=u 2:35=w 2:33=e 2:21=i 2:19=u
    2:13=li 2:11=u 1:59=dw 1:57=ei 1:55=u 1:49=w 1:47=e 1:39=dj 1:36=eu 1:31=asj 1:28=eu
    1:23=li 1:22=u 1:19=wwii 1:13=eu

They gather 69 ducks under the container, and close the mouth to 3 m, with the boom's ends crossed. Both tugs have been stopped for three seconds when, at 1:19, both go north at two notches. The boom is in open water, and trails within 20° of dead astern.

**Right answer.** The gauge stays at 2.0 knots or less, and no duck goes under. NOTES.md's rule 8 says that two notches keeps the boom within the limit on a straight tow in open water while it trails behind. README.md and the briefing call that safe, and make no exception for the load or the mouth.

**What it did.** At 1:16 the gauge read 2.1 knots and TOO FAST. The score said "1 slipped under the boom".

With `--seed 224` and 91 ducks, a tow that starts at 0:58 read 2.2 knots and lost 2:

    3:00=ddll 2:56=w 2:55=as 2:54=e 2:52=w 2:51=e 2:50=jii 2:49=dw 2:48=l 2:47=e 2:45=jk
    2:44=dwu 2:42=e 2:39=w 2:38=e 2:35=si 2:34=e 2:32=u 2:26=i 2:25=du 2:24=e 2:21=li 2:20=u
    2:16=wli 2:15=eu 2:09=w 2:08=e 2:03=dw 2:02=e 1:59=wli 1:58=eu 1:54=i 1:53=u 1:49=i 1:48=u
    1:43=i 1:42=au 1:41=e 1:39=w 1:38=e 1:36=aw 1:35=e 1:32=aw 1:31=j 1:30=eu 1:19=dwj 1:16=a
    1:15=a 1:14=ei 1:13=u 1:12=sjk 1:10=i 1:09=a 1:08=i 1:06=eu 1:05=asj 1:01=w 1:00=eu
    0:58=aawwjjii 0:52=eu

The boom needn't be crossed at the start, or off dead astern. With `--seed 1047` and 85 ducks, it read 2.1 knots at 1:23, though none went under:

    3:00=ddll 2:56=e 2:52=jii 2:49=dk 2:47=j 2:45=el 2:41=u 2:35=w 2:33=e 2:21=i 2:19=u
    2:13=li 2:11=u 1:59=dwi 1:57=eu 1:49=w 1:47=e 1:42=dj 1:36=eu 1:33=ali 1:31=eu 1:26=wwii
    1:20=eu

All three were seen in the built game, on a terminal. It's rare, and the harm is small. Of about 14,800 straight tows from rest, drawn to have large loads and narrow mouths, 73 went over the limit, and 6 of those lost one or two ducks.

### For the owner to decide
- **Waiting at the net doesn't always pen the load,** though README.md says that it does. Behind a narrow mouth, the boom folds shut on some of the ducks. With `--seed 2` and `3:00=ddll 2:48=eu 2:38=aajj 2:30=dsli 2:25=wk 2:17=eu`, 24 are towed in. After 30 seconds 13 are still held, and 9 are held to the end of the round. Driving the tugs apart frees most of them, but nothing says so. In drawn tows, a 3 m mouth left 6% of the load after 40 seconds, and a 14 m mouth under 1%.
- **The boom and the hulls can hide a whole load.** In that round no `2` shows for the 24 ducks at 2:17, or for the 13 at 1:47. At 1:47 three yellow cells are the only sign of them, and with `NO_COLOR=1` there's none.
- **A save that fails isn't tried again on quitting.** A game whose save waited out its 3 seconds warned, as it should. The logbook was free again seconds later, but only finishing another round would have saved that best.
- **A save parts a logbook from its hard links, with no warning.** The other name keeps the old scores. Symbolic links are followed.

### Also tried, with no bug found
- Whole rounds with real file permissions, by running the game without root's right to override them: a logbook that's read-only or unreadable, and a folder that's read-only or can't be listed. Also a limit on file size, and a home folder or a default logbook that's a link. Each was saved, or left alone with the warning.
- A game that's stalled, killed or hung up on in the middle of its save, with other games finishing after the first two. No saved best was lost, and no hidden file outlasted the next save.
- Ctrl-Z with a resize before `fg`, closing the terminal, pasted text, control keys, other kinds of terminal, and repeated, joined or misspelled options.
- Rule 7 on all twelve jobs and tides, and the skipper's averages and rule 9's 1 in 100 on seeds that the tests don't use.
- Rule 8 on 16,000 more tows from rest, with mouths of every width and the boom uncrossed. Rule 10 on 1,400 rounds that hauled loads of up to 150 ducks about, at up to three notches. None jammed the tugs.
