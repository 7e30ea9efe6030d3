# Reviews

## 2027-01-07, at 1f1fd2d

### What I tried
- The built program in a terminal: the ticket's cases 1 and 8 (with other hours), an order that hides a
  star, the help at 80 by 24, and sizes from 1 by 1 to 300 by 90.
- Saves: each golden one, two files cut at every length and changed at every byte, one reached by a link,
  one replaced or removed while in use, Ctrl-C while writing an order, and a closed terminal. None was
  lost, and every damaged one was refused.
- 10,000 generated battles, with fallbacks, steps, hours and answers to stars, looking for late letters,
  missing news, cut News lines and brigades that never arrive. None panicked, and no News line was cut.

### Bugs, worst first
**1. An officer who falls back quickly says nothing of it for up to an hour, so his star is late.**
- Input: `--seed 177`. At 09:00, `1` `a` Tab `f` `e` Enter Enter tells Keane "attack Lydd; if the enemy
  nears, fall back to 4 W of Lydd". Give no other order, and run the clock to 11:58.
- Right answer: he wrote "holding Lydd" at 10:31. The replay has him falling back at 10:32, and "fell back
  to 4 W of Lydd, and wants orders" at 10:45. NOTES.md says that from 15 minutes after a report, he writes
  if he has changed his plan. So he should write at 10:46, and the star should come at about 11:13.
- What it did: he wrote nothing until his hourly report of 11:31, and no rider of his was lost. His latest
  letter read "holding Lydd" until "11:58 News: 1 Keane wants orders.", 45 minutes late.
- With the ticket's opening and that fallback on every order, a star's letter was late like this in 18 of
  2,000 battles. It's also late after "waiting until", and when "won't attack" or "halted" turns into a
  missed hour.

**2. After a missed hour, a brigade that halts on its next order raises no news, and has no star.**
- Input: `--seed 1`. At 09:00, `1` `m` Tab `H` `n` `a` Tab `t` Down Down Enter Enter tells Grey "march to
  4 W of Ashby; then at 09:05, attack Ashby". At "10:29 News: 1 Grey wants orders.", send "attack Ashby"
  with `a` Tab Enter Enter, and run the clock with `p` left on.
- Right answer: "11:20 News: 1 Grey has stopped.", and the clock stops. His answer comes then, and reads
  "has your order; won't attack B without help, 1,100 against 2,000". NOTES.md says that the clock stops
  for a report of a halt. This is the first that he has written of this one, and it's under a new order.
- What it did: there was no News line, and the clock ran on. At 14:46 it was still running, and Grey still
  stood idle, with no star. The game never said that he had stopped.
- The same two orders, tried for each brigade of battles 1 to 150, did this 108 times in 900.

### For the owner to decide
These look deliberate, and NOTES.md allows each.
- At 80 by 24, the replay can lose its "In truth:" line to a long order, as it does in the ticket's case 8.
  "Believed:" then has no words to be set beside, and only the map shows what happened. Should the maps
  give up a row for that too?
- A missed hour that brings no star says "has stopped", and stops the clock, even while an answer is due
  or the star is already up. The ticket has other letters that want orders raise nothing then.
- A brigade that you've seen rout or shatter keeps its star until a letter takes it off, though an order
  would have no effect. With the opening, battle 239 has a star on shattered Grey at 13:59. That happened
  in 3 of 400 battles.

## 2027-01-07, a second look, at 45cd6e0
The code hasn't changed since the review above, so its two bugs still stand.

### What I tried
- Terminals with 16, 256 and no colors, Ctrl-Z and `fg`, bad arguments, and paging the dispatch book.
- Saves in another folder or read from a pipe, a save's name taken by a folder or a link, and a write that
  fails. None was lost. I couldn't try a file that the player may not write, since I ran as root.
- About 10,000 generated battles, watching the field itself: brigades that stick, pace or never stop
  fighting, reasons that don't fit what the troops do, and riders who never arrive. The orders sent several
  brigades to one village, fell back to a village, or attacked the enemy's hill. None panicked, and no ride
  was endless. I then saw each bug below in the built program.

### Bugs, worst first
**1. On a terminal with 16 colors, the map shows no hills, roads or bridges, nor what you can see.**
- Input: `TERM=xterm`, with COLORTERM unset, then `--seed 42` at 80 by 24, and Enter. `TERM=screen` and
  `TERM=linux` do the same.
- Right answer: the ground can be read. README.md asks only for UTF-8 and 80 by 24, NOTES.md says that
  everyone has a true map, and the help points to "^ hills" and "the bright ground".
- What it did: all 81 `^`, 109 `·` and 4 `=` were drawn in color 3 on color 3, which is also the color of
  open ground. So two thirds of the map is one blank yellow field, in sight of the hill or not. With 256
  colors, or with NO_COLOR, those marks can be read.

**2. A bold officer "chases" one man who stands still until nightfall, and never begins his next step.**
- Input: `--seed 10`. At 09:00, for each brigade in turn, press its number, `a` Tab Tab `L` `L` `L` `L` `L`
  `k` `k` `n` `a`, then Tab once for 1 and 2, twice for 3 and 4 or three times for 5 and 6, and Enter Enter.
  Lowe (2) is told "attack 12 E of Belmar; then attack Belmar". The first is the enemy's hill. Run to 18:00.
- Right answer: a pursuit ends when there's nothing left to pursue. By 15:07 the replay has D as "1 foot,
  shattered, halted" at the edge of the map. By then at the latest, Lowe should finish at the hill, and set
  out for Belmar.
- What it did: his 2,600 men stayed "fighting" beside that one man until 18:00, and so did Grey's brigade.
  His letters read "chasing D, who is on the run", with no news and no star, and D was reported as "500 foot".
- With such orders, 186 of 1,000 battles ended with a brigade that had done this for an hour or more.

**3. An officer who is fighting in a village writes that he's marching to it, so the news of his fight is late.**
- Input: `--seed 77`. At 09:00, `1` `m` Tab Enter Enter and `2` `m` Tab Enter Enter send Drake and Ellis to
  Marden. Run to 11:35, read the book, concede, and look at Ellis in the replay from 10:30 to 10:55.
- Right answer: Ellis is in Marden from 10:27, and fights there from 10:28 without moving. His letter of
  10:37 should say that he's fighting, and bring "11:11 News: 2 Ellis is engaged." The replay should give a
  reason for the fight.
- What it did: that letter reads "marching to Marden as ordered", and raises nothing. The news comes at 11:31,
  from a later letter. For half an hour the replay has "In truth: 2,000 foot, firm, fighting in Marden"
  above "2 Ellis (bold): marching to Marden as ordered".
- With all six told to march to the middle village, a letter came from such a fight of 15 minutes or more
  in 10 of 1,000 battles. In battle 121, Ellis and Blake fight so for 40 minutes.

### For the owner to decide
- An officer who falls back to a square that the enemy holds goes up to it, and fights there for as long as
  it's held, while his letters say "falling back". In battle 17, with the opening and "if outnumbered, fall
  back to Dunlow" on each order, Hale does so for half an hour, and breaks at 10:52. With the middle village
  as the refuge, a flank brigade did so for 20 minutes or more in 200 of 1,000 battles, and over half of
  those fights ended in a rout. README.md's own example falls back to a village. Should he stop short?
- A village's name hides a goal's ◎ under it, as after `1` `m` Tab `k` Enter Enter in battle 42. The cursor's
  bracket hides the number of a counter just east of it, as after `3` `m` `h`.
- Page Down in the dispatch book, which the help doesn't name, moves ten entries. At 80 by 24 as few as
  eight long orders fill the page, and it then passes over entries that weren't shown.

## What came of these
All five bugs have since been cured, though a save from before then keeps its officers' three faults. The
owner settled each question as built, and README.md now warns of falling back to a place that the enemy holds.
