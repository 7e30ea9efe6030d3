// Saves and loads battles. A file holds a battle's record, so loading one fights it again.
import bytes { Bytes }
import fnv
import io
import ./command/editions { Edition }
import ./command/orders { Fallback, Instruction, Task }
import ./command/units { BrigadeId, Minute, Side }
import ./field/battle { Battle }
import ./field/record { Record }

// `check` is a hash of the record, its edition of the rules and where it led. It differs if the
// file is damaged, or if the same orders would now give another battle.
data SavedBattle { record: Record, check: u64 }

SavedBattle is Bytes { is_saved = true }

pub table Unreadable | message: LogLine {
  not_a_battle       | "that file isn't a saved battle"
  plays_differently  | "that battle is damaged, or was saved under other rules"
}

// Where a battle is kept, and what it last wrote or read there, as a record and as bytes.
pub type Shelf { pub readonly path: Path? = none, saved: Record? = none, contents: List<u8> = [] }

// Something else has been put in a battle's file.
type Taken {}

pub fn Shelf.empty() -> Shelf { Shelf {} }

pub fn load(path: Path) -> (Battle, Shelf) {
  contents = io.read(path)
  game = decode(contents)
  (game, Shelf { path, saved: Record.of(game), contents })
}

// A battle that hasn't begun has nothing to lose.
pub fn Shelf.has_unsaved(self, game: Battle) -> Bool {
  now = Record.of(game)
  has_begun = now.until > 0 or not now.sent.is_empty()
  has_begun and @saved != now
}

pub fn Shelf.save(edit self, game: Battle) {
  // The only file that's ever replaced is the one that this battle came from or was saved in.
  claim before io.update(replaced, _, _, _) { old @path is some(own) and identical(own, replaced) }
  claim never uses files except [io.update, io.save_new]

  // It gives up only if a new file can't be made either, and succeeds only if it has written one.
  claim if fails { io.save_new failed _ }
  claim if succeeds { io.update returned _ or io.save_new returned _ }

  contents = encode(game)
  was_replaced = @path is some(path) and replace_own(path, @contents, contents)
  if not was_replaced { @path = save_under_free_name(game.seed, contents) }
  @saved = Record.of(game)
  @contents = contents
}

// Returns false if the file can't be written, for whatever reason. It also does, and leaves the
// file alone, if it's there but no longer holds `own`.
fn replace_own(path: Path, own: [u8], contents: [u8]) -> Bool {
  io.update(path, found => {
    if found is some(other) and other != own { fail Taken {} }
    copy contents
  }) catch _ {
    return false
  }

  true
}

fn save_under_free_name(seed: u32, contents: [u8]) -> Path {
  var attempt = 1
  loop {
    suffix = if attempt == 1 { "" } else { "-{attempt}" }
    path: Path = "./battle-{seed}{suffix}.save"
    io.save_new(path, contents) catch io.Error { reason: :exists, .. } {
      attempt += 1
      continue
    }

    return path
  }
}

fn encode(game: Battle) -> List<u8> {
  bytes.encode(SavedBattle { record: Record.of(game), check: fingerprint(game) })
}

fn decode(contents: [u8]) -> Battle {
  saved = bytes.try_decode<SavedBattle>(contents) else fail Unreadable.not_a_battle

  // Only the hash tells which edition it was fought under.
  for edition in Edition.all.reversed() {
    game = saved.record.play(edition, _ => {}) catch _ { continue }
    if fingerprint(game) == saved.check { return game }
  }

  fail Unreadable.plays_differently
}

// The hash covers a record in the layout of the first saves, field names and all. Any change to
// these types would make every existing save look damaged.
data HashedBattle { record: HashedRecord, check: u64 = 0 }
data HashedRecord { seed: u32, sent: List<HashedSent>, until: Minute, was_conceded: Bool }
data HashedSent { minute: Minute, instruction: HashedInstruction }
data HashedInstruction { brigade: BrigadeId, task: Task, fallback: Fallback? }

HashedBattle is Bytes

fn bytes_to_hash(record: Record) -> List<u8> {
  sent = record.sent.map(each => {
    Instruction { brigade, fallback, .. } = each.instruction
    task = each.instruction.steps().first()?.task else :hold
    HashedSent { minute: each.minute, instruction: HashedInstruction { brigade, task, fallback } }
  })

  Record { seed, until, was_conceded, .. } = record
  var hashed =
    bytes.encode(HashedBattle { record: HashedRecord { seed, sent, until, was_conceded } })

  // That layout has no room for steps and hours, so they follow it.
  for serial, each in record.sent {
    if each.instruction.is_plain() { continue }
    for step in each.instruction.steps() {
      hashed.extend("{serial} {step.task is :attack(_)} {step.goal().index()} {step.hour else 0};")
    }
  }

  hashed
}

fn fingerprint(game: Battle) -> u64 {
  var state = bytes_to_hash(Record.of(game))
  for ground in game.land.squares { state.push(u8(Int(ground))) }
  for troops in game.armies {
    state.extend("{troops.at.index()} {troops.men} {troops.morale};")
  }

  for rider in game.riders { state.extend("{rider.at.index()};") }
  for side in Side.all {
    state.extend("{game.general(side).inbox.map(arrival => arrival.at)}")
  }

  // The first edition's saves were written before it had a name.
  if game.edition is not :first { state.extend(game.edition.name) }
  fnv.hash_64(state)
}
