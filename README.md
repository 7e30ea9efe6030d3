# Orders by Courier

A full-screen terminal game. You are a general on a hill, and nearly everything you know arrives on
horseback. The map shows each brigade where it was last reported, and fades it as the news ages. Your
orders ride out to where you *think* a brigade is. When it's over, a replay sets what you believed
beside what happened.

    stet build -o tmp/courier

    tmp/courier                    # fights a new battle
    tmp/courier --seed 42          # fights battle 42, which always starts the same
    tmp/courier battle-42.save     # carries on from a save, or replays it if it's finished

It wants a UTF-8 terminal of 80 by 24 or more, and the map stretches to fill it. On a smaller one,
the map scrolls. It can be played with any number of colors, or none.

## Playing
Hold more of the three villages than the enemy at 18:00, or put four of his six brigades to flight
at once. Yours are 1 to 6, and his are A to F. `?` explains the map and all of the keys.

| Key | What it does |
|-|-|
| `1`-`6`, Tab | Picks a brigade. Tab also visits the enemies that you know of |
| `m`, `a`, `h` | Begins an order to march, attack or hold |
| Arrows or `hjkl`, Tab | Aims it. Shift goes faster, and Tab jumps to a village or a reported enemy |
| `n`, then `m` or `a` | Adds a step to a march or an attack, which can have three |
| `t` | Gives the last step an hour. Left and Right move it five minutes, and Down and Up an hour |
| `f`, then `e`, `o` or `l` | Adds a fallback, for when the enemy nears, he's outnumbered or his losses mount |
| Enter, Esc | Confirms and then sends, or cancels. Esc drops only the hour, later step or fallback that you're choosing |
| Space, `.`, `+`, `-` | Runs or stops the clock, waits five minutes, or changes the speed |
| `d` | Opens the dispatch book, with every order and letter |
| `s`, `x`, `q` | Saves, concedes or quits |

For example, `2` `a` Tab Enter Enter sends your second brigade against the northern village, and
Space lets the rider go. In the replay, Space plays, Down jumps to a brigade's next event, and `e`
shows what the enemy general believed.

To make brigades act together, send each its whole plan by one rider, as in "march to 4 W of Rusk; then
at 11:00, attack Rusk; if outnumbered, fall back to Ketter". As you write, the game estimates from your
chart when he'll reach the last goal. An officer who's early waits as under Hold, and begins on the hour.
One who's too late drops the remaining steps, and wants orders. Falling back or a rout ends them too, and
a later order replaces them all.

**Choose a fallback with care.** An officer makes for the place that you named even if the enemy holds
it. He's then held up beside it, and stands and fights there until his way is clear, his men break or you
send him elsewhere.

A star in the roster, as in `1*Abbot 20m`, means that his latest letter wants orders: he has fallen back,
rallied or missed an hour, and stands idle until you write. A new star is news, and stops the clock unless
`p` has turned that off. It's hidden while your last order to him reads "answer due", and then comes back
unless a later letter has given another reason.

Each army has two officers of each temper, and they read the same words differently:

| | Bold | Steady | Cautious |
|-|-|-|-|
| March, with an enemy ahead | attacks him if the odds are fair | marches on until they meet | halts three squares short |
| Hold | sallies out if the odds are fair | holds | holds |
| Attack | at any odds, and chases the routed but not the shattered | at up to 3 to 2 against | at even odds or better |
| Any order with no fallback | doesn't retreat | doesn't retreat | retreats unbidden from over 2 to 1 |
| Late for a step's hour | always goes on | goes on if at most 45 minutes late | goes on if at most 15 minutes late |
| "The enemy nears" | 1 square | 2 squares | 4 squares |
| "Outnumbered" | over 2 to 1 | over 13 to 10 | at all |
| "Losses mount" | 18% | 12% | 6% |

NOTES.md has the smaller rules.

## What's proved
Each of these holds for every input, unless the code panics. After each is where its proof stops. Several
say that someone goes only by what he's given. That the battle gives him just what he could see or be told,
and that his troops do what he decides, are only tested. The three on fights on the way, the shattered and
calls for orders are of new battles. An older save keeps its old rules, and that each battle gets the right
ones is only tested.

- **Your screen.** Two battles on the same ground draw the same picture, if you have the same news and are
  doing the same thing in both. A minute that ends neither, and brings the same news to both, leaves the
  same News line and stops the clock alike. A wait is cut short for nothing else. What the keys do, the
  boxes over the map, and that the picture reaches the terminal unchanged are only tested.
- **Sight.** A look at the field gives just the brigades in the onlooker's line of sight, and is the
  same whatever those out of it are doing. Nobody sees beyond his range. Which ground blocks a view is
  only tested.
- **Old news.** Generals, riders and brigades each keep a chart of where everyone was last seen. No chart
  goes back to older news, whatever arrives in whatever order, and nothing in a battle takes a general's
  back. A general never misses newer news that a rider hands him, nor a rider what he's given at the
  brigade.
- **Officers.** What one decides, notes and writes is the same whatever the brigades out of his sight
  do, friend or foe. He takes up an order just when it's later than the one that he has, and his
  decisions never change it. Sending an order changes no officer and no troops. That he picks his road by
  what he sees is only tested.
- **Their reasons.** An officer who says that he's on his way somewhere makes for that place or a square
  beside it, and one who says that he has stopped decides to stand. He names no enemy that's out of sight.
  He says "as ordered" only of the step that he's on, that no order has come only if none has, and that
  his men have broken just when they have. On the same facts, a bolder officer never meets a fallback's
  condition sooner, and never wants better odds to attack. Which action he chooses, his figures, that he's
  at the place that he says he holds, and that he falls back to where you told him are only tested.
- **Fights on the way.** An officer who says that he's marching, advancing, going back to his post or
  falling back has told his troops to move, and such troops fight only in the first minute that they're held
  up. That he then stands and gives the fight as his reason, and goes on when his way is clear, are only
  tested.
- **The shattered.** No officer goes for a shattered brigade, and it loses no more men to fire. That he goes
  on with his order, and that a bold one still chases the routed, are only tested.
- **Calls for orders.** If an officer wants orders, and his last letter is 15 minutes old or more and didn't
  say so, he thinks it worth a rider, unless that letter said that he was shattered. That the rider sets
  out, and when else he writes, are only tested.
- **Steps and hours.** An officer begins his order's steps in turn, and none before its hour. He begins
  no later one until he has been at the goal before it, or beside a friend who's there, and for an attack
  has seen no enemy within 3 squares of it who can still fight. Once he has fallen back, broken or missed
  an hour, he begins no more of that order, and a later order starts from its own first step. He misses an
  hour only if he's later than his temper allows, and never says that he's waiting for one that has come.
  That he does begin each step when it's due, that he does miss an hour when he's too late, and what he
  does while he waits are only tested.
- **Riders.** One with an order, on either side, sets out from the hill with just his general's chart,
  and makes for where that shows the brigade. On the road he adds only what he sees, and unless he's caught
  or asks the way, the unseen changes nothing for him. He finds a brigade only when he's next to it. His
  pace is only tested.
- **The enemy general.** In two battles on the same ground, if he favors the same villages and has the
  same news, he writes the same orders and sends the same riders, whatever you've ordered and wherever
  anyone is. Sending an order tells the other general nothing.
- **"Received".** Once an order reads so, it always does, whatever arrives and whatever else happens in
  the battle. Which letters make it read so is only tested.
- **Stars.** A brigade has no star while your last order to it reads "answer due". At any other time it
  has one just when the last letter that he wrote, of those that have come, says that he has fallen back,
  rallied or missed an hour. Each look for news picks out just the stars that are new. Finding which order
  was your last, how long it reads "answer due", drawing a star and putting it on the News line are only
  tested.
- **The end.** A minute that reaches nightfall ends the battle, and there's no replay until it's over.
- **Saves.** The program changes files only to save a battle, and replaces none but the one that it has
  noted as that battle's. A save fails only if a new file can't be made either. That it notes the right
  file, so that a new battle isn't saved over the last, and that it leaves that file alone if another
  battle has been put there, are only tested.

The compiler also keeps the battle screen (src/screen), the officers and the enemy general
(src/command) from importing the real battle (src/field).

## What's only tested
- That the battle gives each person only what he should have. In generated battles, every officer,
  rider and general has an understudy, who's told just what an umpire says he could know, and the two
  have to agree in every minute. So does the app's desk and clock, under generated keys. The umpire
  also checks that no news or order comes sooner than a horse could bring it.
- That twin battles, which differ by an unseen disaster or by your orders, leave a general's knowledge
  and orders the same until he could tell them apart.
- That the News line agrees with your newest sighting of a brigade on whether it's on the run, for as
  long as the line is up.
- That the roster's stars agree with the dispatch book, and each is announced in the minute that it appears.
- That the first report of a halt under each order is news, and no other, in whatever order letters come.
- That no mark has the color of its background, with 16 colors, 256 or more, and that with 16 the ground in
  sight differs from the rest, and old counters from fresh ones.
- That an officer comes to a stop, without pacing to and fro, if nobody else moves.
- That he does with an order in steps just what he'd do with each as a single order, and that a brigade
  with the field to itself takes as long as the estimate says, once the order has reached it.
- That battles from earlier versions go as they did before, by saves that those versions wrote.
- That the replay matches the battle minute for minute, and its screen the minute that it shows. At 80
  by 24, that has the whole of the "Believed" line, the reason and the minute's last event.
- That a loaded battle equals the saved one and carries on with the same news, and that a save from
  each edition of the rules still loads.
- Terrain, marching, combat, morale, searches, captures, who wins, the enemy's plans, the screens and
  the keys.

## What's checked as it runs
Each load checks a hash, and refuses a file that's damaged, or whose orders would now leave the troops,
the riders or the letters' times other than they were.
