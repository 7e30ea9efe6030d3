# Orders by Courier

A full-screen terminal game. You are a general on a hill, and nearly everything you know arrives on
horseback. The map shows each brigade where it was last reported, and fades it as the news ages. Your
orders ride out to where you *think* a brigade is. When it's over, a replay sets what you believed
beside what happened.

    stet build -o tmp/courier

    tmp/courier                    # fights a new battle
    tmp/courier --seed 42          # fights battle 42, which always starts the same
    tmp/courier battle-42.save     # carries on from a save, or replays it if it's finished

It wants a UTF-8 terminal of 80 by 24 or more, and the map stretches to fill it. On a smaller one,
the map scrolls.

## Playing
Hold more of the three villages than the enemy at 18:00, or put four of his six brigades to flight
at once. Yours are 1 to 6, and his are A to F. `?` explains the map and all of the keys.

| Key | What it does |
|-|-|
| `1`-`6`, Tab | Picks a brigade. Tab also visits the enemies that you know of |
| `m`, `a`, `h` | Begins an order to march, attack or hold |
| Arrows or `hjkl`, Tab | Aims it. Shift goes faster, and Tab jumps to a village or a reported enemy |
| `f`, then `e`, `o` or `l` | Adds a fallback, for when the enemy nears, he's outnumbered or his losses mount |
| Enter, Esc | Confirms and then sends, or cancels |
| Space, `.`, `+`, `-` | Runs or stops the clock, waits five minutes, or changes the speed |
| `d` | Opens the dispatch book, with every order and letter |
| `s`, `x`, `q` | Saves, concedes or quits |

For example, `2` `a` Tab Enter Enter sends your second brigade against the northern village, and
Space lets the rider go. In the replay, Space plays, Down jumps to a brigade's next event, and `e`
shows what the enemy general believed.

Each army has two officers of each temper, and they read the same words differently:

| | Bold | Steady | Cautious |
|-|-|-|-|
| March, with an enemy ahead | attacks him if the odds are fair | marches on until they meet | halts three squares short |
| Hold | sallies out if the odds are fair | holds | with no fallback, retreats from over 2 to 1 |
| Attack | at any odds, and pursues | at up to 3 to 2 against | at even odds or better |
| "The enemy nears" | 1 square | 2 squares | 4 squares |
| "Outnumbered" | over 2 to 1 | over 13 to 10 | at all |
| "Losses mount" | 18% | 12% | 6% |

NOTES.md has the smaller rules.

## What's proved
- A general's chart never goes back to older news, whatever arrives in whatever order, and never
  misses newer news that a rider brings. The same holds for officers' and riders' charts.
- A look at the field gives just the brigades in the onlooker's line of sight, and is the same
  whatever those out of it are doing. Nobody sees beyond his range. Which ground blocks a view is only
  tested.
- An officer takes up an order just when it's later than the one that he has, and his decisions never
  change it. Sending an order changes no officer and no troops. A rider finds a brigade only when
  he's next to it. That orders are handed over only then is tested.
- Once an order reads "received", it always does, whatever arrives afterward. Which letters make it
  read so is only tested.
- On the same facts, a bolder officer never meets a fallback's condition sooner, and never wants
  better odds to attack. What he then does is only tested.
- A battle is judged to be over by nightfall, and the replay doesn't exist until it is.
- A save replaces no file but the one that its battle was loaded from or saved in.

The compiler also keeps the battle screen (src/screen), the officers and the enemy general
(src/command) from importing the real battle (src/field).

## What's only tested
- That the battle gives each of those only what he should have. An umpire watches generated battles,
  and checks that each general knows only what his side saw, no sooner than a horse could bring it,
  and that each officer has only orders that a rider brought. A twin battle with an unseen disaster
  has to leave a general's knowledge and orders the same until news comes.
- That the News line agrees with your newest sighting of a brigade on whether it's on the run, in the
  minute that the news comes.
- That the replay matches the battle minute for minute, and that a loaded battle equals the saved one.
  Each load also checks a hash, and refuses a file that's damaged or would now play differently.
- Terrain, marching, combat, morale, searches, captures, who wins, the enemy's plans, the screens and
  the keys.
