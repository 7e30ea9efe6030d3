// Whole battles, read as the player reads them, to see that no late letter misleads him.
import extra/tui { Frame }
import ./command/headquarters { Headquarters }
import ./command/units { BrigadeId }
import ./field/fairness { Move }
import ./screen/desk { Desk }
import ./screen/hilltop
import ./screen/words

fn on_the_run(hq: Headquarters) -> List<BrigadeId> {
  units.brigades_of(:blue)
    .filter(brigade => hq.last_seen(brigade).condition is :routed | :shattered)
}

// No key is pressed, so each line stays up until the next.
test "for as long as it's up, the News line has a brigade on the run just when your chart does" (
  seed: u32,
  moves: List<Move>,
) {
  set_time_limit(120s)
  var reader = Desk {}
  _ = fairness.play(seed, moves, (before, game) => {
    hq = game.general(:blue)
    has_news = reader.read_news(hq)
    if not has_news and on_the_run(hq) == on_the_run(before.general(:blue)) { return }

    var frame = Frame.new((400, 24))  // No line is wrapped at this width.
    hilltop.draw(edit frame, game.land, hq, reader)
    line = frame.text().lines().first_where(each => each.contains("News:")) else ""
    if has_news { expect line.starts_with(units.clock_time(game.now)) }
    for brigade in units.brigades_of(:blue) {
      for sentence in line.split('.') {
        if not sentence.contains(words.name(hq, brigade)) { continue }
        if sentence.ends_with("couldn't be found") { continue }
        expect sentence.ends_with("broken") == on_the_run(hq).has(brigade)
      }
    }
  })
}

test "at 80 by 24, all of the news is on the screen, whichever brigade is picked" (
  seed: u32,
  moves: List<Move>,
) {
  set_time_limit(120s)
  var reader = Desk {}
  _ = fairness.play(seed, fairness.long_orders(seed) + moves, (_, game) => {
    hq = game.general(:blue)
    if not reader.read_news(hq) { return }
    news = reader.notice else panic("news leaves a notice")
    reader.selected = BrigadeId { side: :blue, number: 1 + game.now % 6 }
    var frame = Frame.new((80, 24))
    hilltop.draw(edit frame, game.land, hq, reader)
    expect frame.text().replace("\n", " ").contains(news.line(hq))
  })
}
