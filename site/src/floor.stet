// Lays the shelves out as a map, in pixels. Those whose names begin alike make up an aisle.
import ./matching/shelves { runs }
import ./rules/ledger { Balance, Ledger }
import ./rules/stock { Money }
import ./rules/worth

const shelves_across = 8
const pitch = 37
const heading_height = 24
pub const tile_size = 33
pub const width = (shelves_across - 1) * pitch + tile_size

// In a larger storeroom, the shelves that always agreed are left off.
const most_shelves = 400

pub table State | label: Str {
  short         | "Short"
  over          | "Over"
  accepted      | "Accepted"
  explained     | "Explained"
  agrees        | "Agrees"
}

pub data Tile { key shelf: Text, label: Text, x: Int, y: Int, state: State, at_stake: Money }
pub data Aisle { key name: Text, y: Int }
pub data Floor { aisles: List<Aisle> = [], tiles: List<Tile> = [], height: Int = 0 }

// A shelf that's both short and over goes by its line with the most at stake.
fn state_of(balances: [Balance]) -> State {
  open = balances.filter(it => it.unexplained != 0)
  if open.max_by(it => worth.at_stake(it).units) is some(worst) {
    return if worst.unexplained < 0 { :short } else { :over }
  }

  if balances.any(it => it.accepted != 0) { return :accepted }
  if balances.any(it => it.corrected != 0) { :explained } else { :agrees }
}

// "A-03-2" is "03·2" in aisle "A". A name with only one part has no aisle.
fn aisle_and_label(shelf: Str) -> (Text, Text) {
  parts = runs(shelf)
  if parts.size < 2 { ("", shelf) } else { (parts[0], parts[1..].join("·")) }
}

fn tiles_by_aisle(ledger: Ledger) -> Map<Text, List<Tile>> {
  var by_shelf = Map<Text, List<Balance>>(), aisles = Map<Text, List<Tile>>()
  for place, balance in ledger.balances { by_shelf.get_or_insert(place.shelf, []).push(balance) }

  for shelf, balances in by_shelf {
    state = state_of(balances)
    if state == :agrees and by_shelf.size > most_shelves { continue }
    (aisle, label) = aisle_and_label(shelf)
    at_stake = balances.sum(worth.at_stake)
    aisles.get_or_insert(aisle, []).push(Tile { shelf, label, x: 0, y: 0, state, at_stake })
  }

  aisles
}

pub fn lay_out(ledger: Ledger) -> Floor {
  var plan = Floor {}
  for name, tiles in tiles_by_aisle(ledger) {
    plan.aisles.push(Aisle { name, y: plan.height })
    top = plan.height + heading_height
    for i, tile in tiles {
      plan.tiles.push(Tile {
        ..tile,
        x: i % shelves_across * pitch,
        y: top + i / shelves_across * pitch,
      })
    }

    plan.height = top + tiles.size.ceil_div(shelves_across) * pitch
  }

  plan
}

pub data Point { x: Int, y: Int }
pub data Arc { from: Point, bend: Point, to: Point }

fn Floor.anchor(self, shelf: Str) -> Point? {
  tile = try @tiles.first_where(it => it.shelf == shelf)
  Point { x: tile.x + tile_size / 2, y: tile.y + 4 }
}

// A hop from the top of one shelf to the top of another.
pub fn Floor.arc(self, from_shelf: Str, to_shelf: Str) -> Arc? {
  if from_shelf == to_shelf { return none }
  (from, to) = (try @anchor(from_shelf), try @anchor(to_shelf))
  sideways = if from.y == to.y { 0 } else { pitch }
  Arc {
    from,
    to,
    bend: Point { x: (from.x + to.x) / 2 + sideways, y: (from.y + to.y) / 2 - heading_height },
  }
}
