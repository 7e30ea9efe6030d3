# Notes

## Open questions about the spec
- The spec lets the screen show only what you could have seen or been told. I take that to cover
  the troops, and not the ground: both generals and all their officers have a true map.
- A battle ends at once when an army breaks, though you may not have heard yet. I count the verdict
  as coming after the battle, and not during it.

## Rules that must always hold
1. During a battle, the screen shows me nothing that I didn't see from my hill or hear from a rider.
2. An old report that arrives late never replaces a newer one.
3. An officer acts only on the orders that reached him and on what he can see. An old order that
   arrives late never replaces a newer one.
4. The enemy general is as blind as I am, and his orders ride as slowly as mine.
5. The replay shows what I really believed, what really happened, and the reason that each officer
   really acted on.
6. A saved battle carries on exactly where I left it, and saving never costs me another battle.
