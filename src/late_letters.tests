// Whole battles, read as the player reads them, to see that no late letter misleads him.
import ./command/units
import ./field/fairness { Move }
import ./screen/desk { Desk }
import ./screen/words

test "the News line says that a brigade is on the run just when your chart does" (
  seed: u32,
  moves: List<Move>,
) {
  set_time_limit(120s)
  var reader = Desk {}
  _ = fairness.play(seed, moves, (_, game) => {
    hq = game.general(:blue)
    if not reader.read_news(hq) { return }
    for brigade in units.brigades_of(:blue) {
      for sentence in reader.notice.split('.') {
        if not sentence.contains(words.name(hq, brigade)) { continue }
        if sentence.ends_with("couldn't be found") { continue }
        is_on_the_run = hq.last_seen(brigade).condition is :routed | :shattered
        expect sentence.ends_with("broken") == is_on_the_run
      }
    }
  })
}
