// Whole battles, read as the player reads them, to see that no late letter misleads him.
import extra/tui { Frame }
import ./command/headquarters { Headquarters }
import ./command/units { BrigadeId }
import ./field/scripted { Move }
import ./land/terrain { Terrain }
import ./screen/desk { Desk }
import ./screen/hilltop
import ./screen/words

fn on_the_run(hq: Headquarters) -> List<BrigadeId> {
  units.brigades_of(:blue)
    .filter(brigade => hq.last_seen(brigade).condition is :routed | :shattered)
}

// No key is pressed, so each line stays up until the next.
test "for as long as it's up, the News line has a brigade on the run just when your chart does" (
  seed: u32,
  moves: List<Move>,
) {
  set_time_limit(120s)
  var reader = Desk {}
  _ = scripted.play(seed, moves, (before, game) => {
    hq = game.general(:blue)
    has_news = reader.read_news(hq)
    if not has_news and on_the_run(hq) == on_the_run(before.general(:blue)) { return }

    var frame = Frame.new((400, 24))  // No line is wrapped at this width.
    hilltop.draw(edit frame, game.land, hq, reader, :true_color)
    line = frame.text().lines().first_where(each => each.contains("News:")) else ""
    if has_news { expect line.starts_with(units.clock_time(game.now)) }
    for brigade in units.brigades_of(:blue) {
      for sentence in line.split('.') {
        if not sentence.contains(words.name(hq, brigade)) { continue }
        if sentence.ends_with("couldn't be found") { continue }
        expect sentence.ends_with("broken") == on_the_run(hq).has(brigade)
      }
    }
  })
}

test "at 80 by 24, all of the news is on the screen, whichever brigade is picked" (
  seed: u32,
  moves: List<Move>,
) {
  set_time_limit(120s)
  var reader = Desk {}
  _ = scripted.play(seed, scripted.long_orders(seed) + moves, (_, game) => {
    hq = game.general(:blue)
    if not reader.read_news(hq) { return }
    news = reader.notice else panic("news leaves a notice")
    reader.selected = BrigadeId { side: :blue, number: 1 + game.now % 6 }
    var frame = Frame.new((80, 24))
    hilltop.draw(edit frame, game.land, hq, reader, :true_color)
    expect frame.text().replace("\n", " ").contains(news.line(hq))
  })
}

// The brigades that should have a star, going by the words of the dispatch book alone.
fn stars_by_the_book(land: Terrain, hq: Headquarters) -> List<BrigadeId> {
  book = hq.inbox.map(arrival => words.arrival(land, hq, arrival))
  units.brigades_of(:blue).filter(brigade => {
    // An overtaken letter says "old news" in place of "wrote".
    letter = book.last_where(line => line.starts_with("{words.name(hq, brigade)} (wrote")) else ""
    status = hq.last_errand(brigade).map(errand => words.errand_status(hq, errand)) else ""
    letter.contains("wants orders") and not status.starts_with("answer due")
  })
}

test "the roster's stars agree with the dispatch book, and each is news just as it appears" (
  seed: u32,
  has_plans: Bool,
  moves: List<Move>,
) {
  set_time_limit(120s)
  var reader = Desk {}, earlier = List<BrigadeId>()
  first_moves = if has_plans { scripted.plans(seed) } else { [] }
  _ = scripted.play(seed, first_moves + moves + scripted.busy_day(seed), (before, game) => {
    hq = game.general(:blue)
    stars = stars_by_the_book(game.land, hq)
    news = if reader.read_news(hq) and reader.notice is some(notice) { notice.line(hq) } else { "" }
    for brigade in units.brigades_of(:blue) {
      is_new = stars.has(brigade) and not earlier.has(brigade)
      expect news.count("{words.name(hq, brigade)} want") == if is_new { 1 } else { 0 }
    }

    if stars == earlier and hq.inbox.size == before.general(:blue).inbox.size { return }
    var frame = Frame.new((80, 24))
    hilltop.draw(edit frame, game.land, hq, reader, :true_color)
    shown = frame.text()
    expect units.brigades_of(:blue).filter(each => shown.contains("{each.label()}*")) == stars
    earlier = stars
  })
}
