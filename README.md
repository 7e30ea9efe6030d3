# Orders by Courier

Orders by Courier is a full-screen terminal game about commanding an army that you can't see. You are a
general on a hill, and nearly everything you know arrives on horseback. The map shows each brigade where
it was last reported, and fades it as the news ages. Your orders ride out to where you *think* a brigade
is, and may arrive late or never. The enemy general is as blind as you are. When the battle is over, a
replay sets what you believed beside what happened.

You win by holding more of the three villages than the enemy at 18:00, or by putting four of his six
brigades to flight at once. Your brigades are 1 to 6, and his are A to F.

The game wants a UTF-8 terminal of 80 by 24 or more, with any number of colors or none. The map stretches
to fill a larger one, and scrolls on a smaller one.

## A first battle
Build the game, and start battle 42, which always begins the same way. Without `--seed`, you get a new
battle each time.

    stet build -o tmp/courier
    tmp/courier --seed 42

1. Press Enter to close the briefing. It's 09:00, and the clock is stopped.
2. Press `3` to pick Hale's brigade, `m` to begin a march, and `L` (with Shift) to aim four squares east.
3. Press `n` `a` Tab Tab to add a second step, which is an attack on the middle village.
4. Press `t` Up Enter to give that step an hour, and `f` `o` Enter to add a fallback. The order now reads:

       Write: march to 7 W of Ketter; then at 10:45, attack Ketter; if outnumbered,
       fall back to 4 W of Ketter
       Expected there about 11:42.

5. Press Enter to send the rider. The order reads "answer due 09:31".
6. Press `.` three times to wait until 09:15. The order now reads "received", above Hale's answer:

       09:14 3 Hale (wrote 09:06): has your order; marching to 7 W of Ketter as ordered

7. Press `s` to save, Enter to close the box, and `q` to quit. The game names the file as it exits. That's
   battle-42.save, unless you already had one. Carry on from it:

       tmp/courier battle-42.save

8. Press Space to run the clock. After about half a minute, it stops by itself for this:

       11:52 News: 3 Hale is falling back. Enemy B is sighted. Enemy E is sighted.

9. You could fight on until nightfall. To see the replay now, press `x` `y` to concede, and then Enter.
10. Press `3`, and then Down four times to go through Hale's day. At 11:25 you can see where you thought
    he was, where he really was, and why he turned back:

        Believed: 2,000 foot, firm, marching 5 W of Ketter (as of 11:16)
        In truth: 2,000 foot, firm, marching 3 W of Ketter
        3 Hale (steady): falling back to 4 W of Ketter, calling 2,000 against 4,500
        outnumbered

11. Press `q` and then `d` to quit without saving again. If you save a finished battle, it opens at its
    result and replay.

## Playing
During a battle, `?` explains the map's marks and the keys. In the replay, it gives the replay's keys.

| Key | What it does |
|-|-|
| `1`-`6`, Tab | Picks a brigade. Tab also visits the enemies that you know of |
| `m`, `a`, `h` | Begins an order to march, attack or hold |
| Arrows or `hjkl`, Tab | Aims it. Shift goes faster, and Tab jumps to a village, a reported enemy or your hill |
| `n`, then `m` or `a` | Adds a step to a march or an attack, which can have three |
| `t` | Gives the last step an hour. Left and Right move it five minutes, and Down and Up an hour |
| `f`, then `e`, `o` or `l` | Adds a fallback, for when the enemy nears, he's outnumbered or his losses mount |
| Enter, Esc | Confirms and then sends, or cancels. Esc drops only the hour, later step or fallback that you're choosing |
| Space, `.`, `+`, `-` | Runs or stops the clock, waits five minutes, or changes the speed |
| `p` | Chooses whether urgent news stops the clock, as it does at first |
| `d` | Opens the dispatch book, with every order and letter. Page Up and Page Down move it by ten entries |
| `s`, `x`, `q` | Saves, concedes or quits |

In the replay, Space plays, Up and Down jump between a brigade's events, `e` shows what the enemy general
believed, and `n` starts a new battle.

**Steps and hours make brigades act together,** since one rider takes each its whole plan. As you write,
the game estimates from your chart when the brigade will reach its last goal. An officer who's early waits
as under Hold, and begins on the hour. One who's too late drops the remaining steps, and wants orders.
Falling back or a rout ends the steps too, and a later order replaces them all.

**Choose a fallback with care.** An officer makes for the place that you named even if the enemy holds
it. He's then held up beside it, and stands and fights there until his way is clear, his men break or you
send him elsewhere.

**A star in the roster,** as in `1*Abbot 20m`, means that the officer's latest letter wants orders. He has
fallen back, rallied or missed an hour, and stands idle until you write. The star is hidden while your last
order to him reads "answer due".

**Know your officers.** Each army has two of each temper, and they read the same words differently:

| | Bold | Steady | Cautious |
|-|-|-|-|
| March, with an enemy ahead | attacks him if the odds are fair | marches on until they meet | halts three squares short |
| Hold | sallies out if the odds are fair | holds | holds |
| Attack | at any odds, and chases the routed but not the shattered | at up to 3 to 2 against | at even odds or better |
| Any order with no fallback | doesn't retreat | doesn't retreat | retreats unbidden from over 2 to 1 |
| Late for a step's hour | always goes on | goes on if at most 45 minutes late | goes on if at most 15 minutes late |
| "The enemy nears" | 1 square | 2 squares | 4 squares |
| "Outnumbered" | over 2 to 1 | over 13 to 10 | at all |
| "Losses mount" | 18% | 12% | 6% |

NOTES.md has the smaller rules, and AGENTS.md is a guide to the code.

## What's proved
`stet prove` shows that each of these holds for every input, unless the code panics.

- **Your screen.** Two battles on the same ground draw the same map and text, if you have the same news and
  are doing the same thing in both. A minute that ends neither battle, and brings the same news to both,
  stops the clock alike. A battle ends by nightfall, and there's no replay until it has ended.
- **Sight.** A look at the field gives just the brigades in the onlooker's line of sight, and nobody sees
  beyond his range.
- **Old news.** No general, rider or brigade ever swaps a sighting for an older one, and a general never
  misses newer news that a rider hands him. An order that has read "received" always does.
- **The enemy general.** On the same ground, if he favors the same villages and has the same news, he writes
  the same orders, whatever you've ordered and wherever anyone really is.
- **Riders.** A rider with an order sets out with just his general's chart, and adds only what he sees on
  the road. He finds a brigade only when he's next to it.
- **Officers.** What one decides and writes is the same whatever the brigades out of his sight do. He takes
  up an order just when it's later than the one that he has. If he says that he's on his way somewhere, he
  has decided to move there or beside it, and if he says that he has stopped, to stand. He names no enemy
  that he can't see.
- **Steps and hours.** An officer begins his steps in turn, and none before its hour or before he has
  finished the last. He misses an hour only if he's later than his temper allows. Once he has fallen back,
  broken or missed an hour, he begins no more of that order.
- **Stars.** A brigade has a star just when its latest letter wants orders and no answer is due.
- **Saves.** The program changes files only to save a battle, and replaces none but the one that it has
  noted as that battle's.

A save keeps the rules of the version that began its battle. The next three are proved under today's rules,
and an older save may not have them.

- No officer goes for a shattered brigade, and it loses no more men to fire.
- Troops who are told to move fight only in the first minute that they're held up.
- An officer who wants orders thinks it worth a rider once his last letter is 15 minutes old, unless that
  letter said so already, or said that he was shattered.

The compiler also keeps the battle screen, the officers and the enemy general from importing the real battle.

## What's only tested
`stet test --scripts` checks the rest, on chosen and generated battles.

- The proofs say that each person goes only by what he's given. That the battle gives him just what he
  could see or be told, no sooner than a horse could bring it, and that troops do what their officer
  decides, are only tested. An umpire watches every minute of whole battles for that.
- Which action an officer chooses is only tested. That includes his road, his figures, where he falls back
  to, that he does begin each step when it's due, that he stands to fight when he's held up, that he doesn't
  pace to and fro, and when his letters set out.
- Tests cover the keys, the boxes over the map, the wording, the colors, the estimates, the News line and
  what reaches the terminal. They also cover which letters make an order read "received", which order was
  your last and how long its answer is due, and how a star is drawn and announced.
- Tests show that a loaded battle equals the saved one, that a battle isn't saved over another, that saves
  from earlier versions still load, and that each battle gets the rules of its version.
- Tests show that the replay matches the battle minute for minute, and that the example above goes as it says.
- Terrain, which ground blocks a view, marching, combat, morale, riders' pace, searches, captures, who wins
  and the enemy's plans are only tested too.

One rule is checked on every load. A save is refused if it's damaged, or if its orders would now leave the
troops, the riders or the letters' times other than they were.
