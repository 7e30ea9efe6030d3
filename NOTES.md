# Notes

## Open questions about the spec
None.

## Rules that must always hold
1. During a battle, the screen shows me nothing of the troops that I didn't see from my hill or hear
   from a rider, not even how far a brigade has got with its steps. Everyone has a true map of the ground.
2. An old report or an old order that arrives late never replaces a newer one.
3. An officer acts only on the orders that reached him and on what he can see.
4. The enemy general is as blind as I am, and his orders ride as slowly as mine.
5. The replay shows what I really believed, what really happened, and the reason that each officer
   really acted on.
6. A saved battle carries on exactly where I left it, and saving never costs me another battle. Every save
   that has ever loaded still loads, and its troops, riders and letters go just as they did.
7. The News line never contradicts my own later news on whether a brigade is on the run (routed or
   shattered).
8. An order that has read "received" never reads anything else.
9. No officer begins a step before its hour, before finishing the one before it, or after he has fallen
   back, broken or given that order up.
10. A brigade has a star just when the last letter that its officer wrote, of those that have come, wants
    orders, and no answer to my last order to it is due. So neither an overtaken letter nor a sighting, even
    of a rout, brings a star or takes one off.
11. No officer stands and fights for more than a minute while he says that he's on his way somewhere. When
    an enemy bars his next square, his men fire for the minute in which they're stopped. He then says that
    he's standing to fight, keeps his order or his retreat, and goes on when his way is clear. So a retreat
    that's barred from the start isn't reported until then. In a save from the first three editions, rule 6
    comes first.
12. No mark on the screen is drawn in the color of its background, whatever colors the terminal has.

## Other rules
Sight and the map
- You see 10 squares from your hill, foot 4, horse 5 and a rider 3. A brigade on a hill sees 2 more.
- Hills, woods and villages block a view, though from a hill only hills more than 2 squares off do.
  Troops in a wood are seen only from 2 squares.
- Onlookers count their own side to the nearest 100 men, and the enemy to the nearest 500.
- With only 16 colors, the ground that you can see is green, and the rest is black, as all is in the replay.
- A counter stays where it was last reported, even if you can see that the square is now empty. Of two on
  one square, the older is drawn on the nearest free one, and its text gives the real square.
- The villages in the heading are judged from your chart, and so may be wrong.

Letters and news
- An officer reports each hour, and at once if his men break. From 15 minutes after a report, he also
  writes if he then sees an enemy that it didn't name, has changed his plan, or wants orders and it
  didn't say so. An enemy who's gone again by then waits for the next letter. A shattered brigade sends
  one last report. Riders also tell what they passed.
- Urgent news is a first sighting, an undelivered order, a new star, or the first report of a fight, a halt,
  a retreat or a rout. An overtaken letter raises none, but of two that come from one brigade in the same
  minute, each can. A fight that goes on under a new order isn't news again.
- The first report of a halt under each order is news, and more letters of the same halt aren't. A missed
  hour is a halt too. One line says "has stopped" of a brigade at most once, and not at all if a missed hour
  has just brought its star.
- A star is news each time that it appears, whether a letter brought it or an answer stopped being due.
  Stars are judged once all of a minute's letters are in, and loading announces none. They're told by
  brigade number, after other news of your brigades and before sightings.
- A News line stays until the next key or the next news, and keeps the time at which it came. If a later
  sighting disagrees with the letter on whether the brigade is on the run, the line says "was engaged",
  "had stopped", "was falling back" or "wanted orders", and then "but has since broken", or else "broke,
  but has since rallied". The letter in the book doesn't change.
- The clock waits while you write, read the book or answer a box.
- Where the rows under the map run short, the News line gets them first. A line that's cut ends in "…".

Riders
- Each general has 8 riders for orders, and can't write while all are out. One who's an hour overdue
  is replaced. Brigades have their own riders for reports.
- A rider crosses an open square in two and a half minutes. If he turns aside, he loses the time that
  he has spent on the square ahead.
- A rider who finds nobody spends 8 minutes asking the way, and is pointed to within 4 squares of the
  brigade. After two false leads, he brings the order back.
- He risks capture within 2 squares of enemy foot and 3 of horse. You're never told of a capture
  during the battle, and the captor learns nothing from it.

Orders
- To hold is to stay where the order finds the brigade. After a march or an attack, it holds its goal,
  or stands beside a friend who's there.
- An order to attack a square covers enemies within 3 squares of it, and any that the brigade runs into.
  An officer who stands and fires on a routed brigade says that he's chasing it.
- An order to march away breaks off a fight.
- An officer remembers the squares that he has come to since he last stood, had an order or began a step,
  but not where he saw others. He avoids a square that he has already come back to, or stays on it if it's
  beside a goal that a friend has. Once he has come back to one three times, he won't set out from it
  after an enemy.
- An order reads "received" once its rider has brought an answer, even that it was set aside, or any
  letter has come that the officer wrote while he had it. Any other letter that shows only a later order
  says nothing of it.
- Losses for a fallback count from when the order arrived. An order that reaches a brigade in a rout has
  no effect.

Steps and hours
- Hold takes neither steps nor an hour. An hour is a multiple of five minutes, later than now, up to 17:55,
  and needn't be later than the step before's.
- An officer comes to the first step when the order reaches him, and to each later one in the minute that
  he would otherwise start to hold the goal before it. He carries it out as he would a single order.
- While he waits for an hour, or once he has missed one, he acts as under Hold. His post is the goal before,
  or for a first step, where the order found him.
- For letters, a wait is a rest, and going straight on from one step to the next isn't a change of plan.
- The one fallback covers every step and wait, and still stands after a missed hour.
- A later order replaces the old one as it arrives, even if its own hour is still to come.
- "Expected there about" counts the ride, the marches and the waits up to the last step's goal, from your
  chart and the ground alone. It supposes that nobody gets in his way and that he gives nothing up. It
  stays up while you aim a fallback, and gives no time past midnight.
- `t` starts at the first hour by which he's expected to be ready, or at 17:55 if that's too late, and
  the arrows stop at the first and last hours. From 17:55 it does nothing. On a step that has an hour it
  starts afresh, so Esc then leaves the step with none.
- A new step and a fallback are each aimed from the last goal. The map traces every step from where the
  brigade was last reported.

Fighting and winning
- Brigades fight when they're next to each other, diagonals included, and one that's marching away
  doesn't fire back. Friends may share a square, but divide their fire.
- Cover and 20 minutes in one place reduce losses, and bridges, marsh and rivers raise them. Horse fight
  at double strength against troops without cover.
- A brigade routs at about a quarter lost, or sooner if it's fought by several. It rallies when it's left
  alone, unless it has lost over a third, and then it's shattered. An officer who sees that his quarry is
  shattered goes on with his order.
- A village is held by the nearest brigade within 2 squares that isn't on the run, and by nobody in a
  tie. Equal villages at nightfall, or both armies breaking at once, is a draw.
- A battle ends the moment that an army breaks, though you may not have heard yet.
- Generals can't move, and can't be attacked.

The replay
- It always has the whole of the "Believed" line, the officer's reason and the minute's last event. The
  maps give up just the rows that those need, and then scroll to where the brigade really is.
- It has an event when a wait or a step begins or an hour is missed, even if the officer's reason doesn't
  show it, as in a fight.

Saving
- A new battle is saved in the current folder as battle-SEED.save or, if that's taken, as
  battle-SEED-2.save and so on. Later saves go to the same file, unless something else has been put
  there, as by a second game that was loaded from it, or it can't be written. Then the battle takes a
  free name again.
- A loaded battle starts with the clock stopped. An unsent order, the News line, the speed and `p` aren't
  kept. A link in the current folder that leads out of it is refused, so name the file itself.
- Quitting asks about unsaved play. Ctrl-C and signals save it without asking. There's no autosave, so a
  signal loses unsaved play if the terminal has stopped taking output.
- A save holds the seed and your orders, so a battle keeps the edition of the rules that it began
  under. In the first edition, a rider who turns aside keeps the time that he has spent on the square
  ahead, and so can outrun a horse for a few squares. In the first two, an officer doesn't remember his
  way, and so can pace between two squares for hours. In the first three, a shattered brigade is
  chased and fired on, an officer can want orders for an hour before he writes so, and one who's held up
  fights on while he says that he's moving.
