// A count may have been saved when each spelling of a shelf had its own line, an item had one pack
// size on every shelf, and a carton's line could be in cartons. This fits its decisions to the
// lines as they're read now.
import ./matching/cartons { usual_pack }
import ./matching/pairs { as_cartons }
import ./reading/pastes { Reading }
import ./reading/sheet { Sheet, read_sheet }
import ./rules/explanation { Cause, Explanation }
import ./rules/ledger { Ledger }
import ./rules/stock { Pack, Place }
import ./work { Recount, Work, present_edition, recounted, replay, without_those_on_count }

pub data Update { work: Work, recounts_lost: Int = 0, corrections_lost: Int = 0 }

// `reading` is of the save's own sheets.
pub fn up_to_date(saved: Work, reading: Reading) -> Update {
  claim if saved.edition >= present_edition { identical(result, Update { work: saved }) }
  claim result.work.edition >= present_edition
  claim result.work.pastes == saved.pastes and result.work.tolerance == saved.tolerance

  if saved.edition >= present_edition { return Update { work: saved } }
  count = reading.count
  recounts = joined_recounts(saved.recounts, count)
  lost = saved.recounts.keys().map(it => count.respell(it)).filter(it => not recounts.has(it))

  lines = recounted(reading.lines, recounts)
  (ledger, old_packs) = (Ledger(lines), first_packs(reading.books))
  var wanted = saved.confirmed
    .map(it => Explanation { ..it, cause: respelled(it.cause, count) })
    .filter(it => has_right_pack(it.cause, ledger, old_packs))
  for place in lost { wanted = without_those_on_count(wanted, place) }
  confirmed = replay(lines, wanted, saved.tolerance).confirmed

  dismissed = saved.dismissed.map(it => respelled(it, count)).filter(it => it.short() != it.over())
  Update {
    work: Work { ..saved, edition: present_edition, recounts, confirmed, dismissed },
    recounts_lost: lost.size,
    corrections_lost: saved.confirmed.size - confirmed.size,
  }
}

fn respelled(cause: Cause, count: Sheet) -> Cause {
  match cause {
    :wrong_shelf(short, over) => :wrong_shelf(count.respell(short), count.respell(over))
    :mix_up(short, over) => :mix_up(count.respell(short), count.respell(over))
    :mistyped(short, over) => :mistyped(count.respell(short), count.respell(over))
    :cartons_as_singles(short, pack) => :cartons_as_singles(count.respell(short), pack)
    :singles_as_cartons(over, pack) => :singles_as_cartons(count.respell(over), pack)
    :unpacked(short, over, pack) => :unpacked(count.respell(short), count.respell(over), pack)
    :packed(short, over, pack) => :packed(count.respell(short), count.respell(over), pack)
    :written_off(short) => :written_off(count.respell(short))
    :written_in(over) => :written_in(count.respell(over))
  }
}

// Where several lines have become one, a recount stands only if it's sure to be of the whole shelf.
fn joined_recounts(recounts: Map<Place, Recount>, count: Sheet) -> Map<Place, Recount> {
  if count.spellings.is_empty() { return recounts }

  // The lines that had goods at the first count, and those that they make up now.
  var stocked = Set<Place>(), partly_recounted = Set<Place>()
  for row in read_sheet(count.grid, :count, count.style).entries {
    if row.quantity == 0 { continue }
    _ = stocked.add(row.place)
    if not recounts.has(row.place) { _ = partly_recounted.add(count.respell(row.place)) }
  }

  var joined = Map<Place, Recount>()
  for place, parts in recounts.map((it, found) => (it, found)).group_by(it => count.respell(it.0)) {
    match parts.filter(it => it.1 > 0) {
      [] if not partly_recounted.has(place) => joined[place] = 0
      // Goods that turned up where none were counted are the ones under the other spelling.
      [(part, found)] if not partly_recounted.has(place) or not stocked.has(part) =>
        joined[place] = found
      // These may be of just some of the goods, or of the same goods twice.
      else => {}
    }
  }

  joined
}

// The pack size that each item used to have, on every shelf.
fn first_packs(books: Sheet) -> Map<Text, Pack> {
  var packs = Map<Text, Pack>()
  for row in books.entries {
    if row.pack is some(pack) { _ = packs.get_or_insert(row.place.code, pack) }
  }

  packs
}

// If a line's pack size has changed, a correction on it has to have the one that a card would now.
fn has_right_pack(cause: Cause, ledger: Ledger, old_packs: Map<Text, Pack>) -> Bool {
  lines = cause.places().filter_map(place => ledger.line(place))
  if lines.all(it => it.pack == old_packs.get(it.place.code)) { return true }
  match cause {
    :cartons_as_singles(_, pack) | :singles_as_cartons(_, pack) => lines is [line]
      and pack
        == (line.pack else usual_pack(min(line.book, line.counted), max(line.book, line.counted)))
    :unpacked(_, _, _) | :packed(_, _, _) =>
      lines is [short, over] and as_cartons(short, over)?.cause == cause
    else => true
  }
}
