# Reviews

## 2027-01-07, at 1f1fd2d

### What I tried
- The built program in a terminal: the ticket's cases 1 and 8 (with other hours), an order that hides a
  star, the help at 80 by 24, and sizes from 1 by 1 to 300 by 90.
- Saves: each golden one, two files cut at every length and changed at every byte, one reached by a link,
  one replaced or removed while in use, Ctrl-C while writing an order, and a closed terminal. None was
  lost, and every damaged one was refused.
- 10,000 generated battles, with fallbacks, steps, hours and answers to stars, looking for late letters,
  missing news, cut News lines and brigades that never arrive. None panicked, and no News line was cut.

### Bugs, worst first
**1. An officer who falls back quickly says nothing of it for up to an hour, so his star is late.**
- Input: `--seed 177`. At 09:00, `1` `a` Tab `f` `e` Enter Enter tells Keane "attack Lydd; if the enemy
  nears, fall back to 4 W of Lydd". Give no other order, and run the clock to 11:58.
- Right answer: he wrote "holding Lydd" at 10:31. The replay has him falling back at 10:32, and "fell back
  to 4 W of Lydd, and wants orders" at 10:45. NOTES.md says that from 15 minutes after a report, he writes
  if he has changed his plan. So he should write at 10:46, and the star should come at about 11:13.
- What it did: he wrote nothing until his hourly report of 11:31, and no rider of his was lost. His latest
  letter read "holding Lydd" until "11:58 News: 1 Keane wants orders.", 45 minutes late.
- With the ticket's opening and that fallback on every order, a star's letter was late like this in 18 of
  2,000 battles. It's also late after "waiting until", and when "won't attack" or "halted" turns into a
  missed hour.

**2. After a missed hour, a brigade that halts on its next order raises no news, and has no star.**
- Input: `--seed 1`. At 09:00, `1` `m` Tab `H` `n` `a` Tab `t` Down Down Enter Enter tells Grey "march to
  4 W of Ashby; then at 09:05, attack Ashby". At "10:29 News: 1 Grey wants orders.", send "attack Ashby"
  with `a` Tab Enter Enter, and run the clock with `p` left on.
- Right answer: "11:20 News: 1 Grey has stopped.", and the clock stops. His answer comes then, and reads
  "has your order; won't attack B without help, 1,100 against 2,000". NOTES.md says that the clock stops
  for a report of a halt. This is the first that he has written of this one, and it's under a new order.
- What it did: there was no News line, and the clock ran on. At 14:46 it was still running, and Grey still
  stood idle, with no star. The game never said that he had stopped.
- The same two orders, tried for each brigade of battles 1 to 150, did this 108 times in 900.

### For the owner to decide
These look deliberate, and NOTES.md allows each.
- At 80 by 24, the replay can lose its "In truth:" line to a long order, as it does in the ticket's case 8.
  "Believed:" then has no words to be set beside, and only the map shows what happened. Should the maps
  give up a row for that too?
- A missed hour that brings no star says "has stopped", and stops the clock, even while an answer is due
  or the star is already up. The ticket has other letters that want orders raise nothing then.
- A brigade that you've seen rout or shatter keeps its star until a letter takes it off, though an order
  would have no effect. With the opening, battle 239 has a star on shattered Grey at 13:59. That happened
  in 3 of 400 battles.
