// Finds the shortages and surpluses that could explain each other.
import ../rules/explanation { Cause }
import ../rules/stock { Line, Pack, single_code }
import ./cartons { usual_pack }
import ./clues { Clue, Lead }
import ./lookalikes
import ./shelves { Position }

// Nobody will turn down more lookalikes than this for one shortage.
const most_lookalikes = 10

// A line that disagrees, with all that it's compared by worked out once.
data Suspect {
  line: Line,
  characters: List<Char>,
  words: List<Text>,
  single_code: Text?,
  position: Position,
  neighbors: List<Position>,
}

fn suspect(line: Line) -> Suspect {
  position = shelves.position_of(line.place.shelf)
  Suspect {
    line,
    characters: lookalikes.characters(line.place.code),
    words: lookalikes.words_of(line.name),
    single_code: single_code(line.place.code),
    neighbors: shelves.neighbors(position),
    position,
  }
}

fn distance_clue(short: Suspect, over: Suspect) -> Clue {
  if short.line.place.shelf == over.line.place.shelf { return :same_shelf }
  if short.neighbors.has(over.position) { :next_shelf } else { :far_apart }
}

fn amount_clue(cause: Cause, short: Line, over: Line) -> Clue {
  if short.shortage() * cause.extra_each() != over.surplus() * cause.missing_each() {
    return :cancels_in_part
  }

  if short.shortage() == 1 and over.surplus() == 1 { :cancels_by_one } else { :cancels }
}

fn lead(cause: Cause, reasons: [Clue], short: Suspect, over: Suspect) -> Lead {
  Lead {
    cause,
    clues: reasons + [amount_clue(cause, short.line, over.line), distance_clue(short, over)],
  }
}

// Returns what it would mean if one line's missing units were the other's extra ones, one for one.
pub fn one_for_one(short: Line, over: Line) -> Cause? {
  if short.place.code == over.place.code { return :wrong_shelf(short.place, over.place) }
  if over.cost is not none { return :mix_up(short.place, over.place) }
  if short.place.shelf == over.place.shelf { :mistyped(short.place, over.place) } else { none }
}

// Either line may list the size of some other pack, so one that fits the differences comes first.
fn pack_between(carton: Line, single: Line) -> Pack? {
  (cartons, singles) = (carton.difference().abs(), single.difference().abs())
  if single.pack is some(pack) and cartons * pack == singles { return pack }
  carton.pack else single.pack else usual_pack(cartons, singles)
}

fn repacking(short: Suspect, over: Suspect) -> Lead? {
  (from, to) = (short.line, over.line)
  cause: Cause = if short.single_code == to.place.code {
    :unpacked(from.place, to.place, try pack_between(from, to))
  } else if over.single_code == from.place.code {
    :packed(from.place, to.place, try pack_between(to, from))
  } else {
    return none
  }

  var reasons: List<Clue> = [:carton_code]
  if from.pack is none and to.pack is none { reasons.push(:guessed_pack) }
  Lead { cause, clues: reasons }
}

// Returns what it would mean if one of these lines were the other's cartons, and why they may be.
pub fn as_cartons(short: Line, over: Line) -> Lead? { repacking(suspect(short), suspect(over)) }

fn carton_mix_up(short: Suspect, over: Suspect) -> Lead? {
  (from, to) = (short.line, over.line)
  if short.single_code != to.place.code and over.single_code != from.place.code { return none }
  if from.shortage() != to.surplus() or to.cost is none { return none }
  lead(:mix_up(from.place, to.place), [:carton_code], short, over)
}

table likeness_clue(likeness: lookalikes.Likeness) -> Clue {
  :same_shapes => :same_shapes
  :transposed  => :transposed
  :one_apart   => :one_apart
}

fn other_item_lead(short: Suspect, over: Suspect) -> Lead? {
  if repacking(short, over) is some(found) { return lead(found.cause, found.clues, short, over) }

  var reasons = List<Clue>()
  if over.line.cost is none and lookalikes.has_lost_zeros(short.characters, over.characters) {
    reasons.push(:lost_zeros)
  } else if lookalikes.likeness(short.characters, over.characters) is some(likeness) {
    reasons.push(likeness_clue(likeness))
  }

  if lookalikes.are_names_alike(short.words, over.words) { reasons.push(:names_alike) }
  if reasons.is_empty() { return none }
  if over.line.cost is none { reasons.push(:unknown_code) }
  lead(try one_for_one(short.line, over.line), reasons, short, over)
}

// The surpluses, and where to find those that have a given shelf or a similar code.
data Index {
  surpluses: List<Suspect>,
  by_code: Map<Text, List<Int>>,
  by_position: Map<Position, List<Int>>,
}

fn Suspect.code_keys(self) -> List<Text> {
  lookalikes.search_keys(@characters) + [@line.place.code, @single_code].filter_map(code => code)
}

fn Index.new(take surpluses: List<Suspect>) -> Index {
  var by_code = Map<Text, List<Int>>(), by_position = Map<Position, List<Int>>()
  for i, over in surpluses {
    for key in over.code_keys() { by_code.get_or_insert(key, []).push(i) }
    by_position.get_or_insert(over.position, []).push(i)
  }

  Index { surpluses, by_code, by_position }
}

fn Index.near(self, short: Suspect) -> Set<Int> {
  var found = Set<Int>()
  for key in short.code_keys() {
    for i in (@by_code.get(key) else continue) { _ = found.add(i) }
  }

  for position in short.neighbors + [short.position] {
    for i in (@by_position.get(position) else continue) { _ = found.add(i) }
  }

  found
}

fn leads_for(short: Suspect, index: Index, item_adds_up: Bool) -> List<Lead> {
  reasons: List<Clue> = if item_adds_up { [:same_item, :item_adds_up] } else { [:same_item] }
  var moves = List<Lead>(), cartons = List<Lead>(), others = List<Lead>()
  for i in index.near(short) {
    over = index.surpluses[i]
    if over.line.place.code == short.line.place.code {
      moves.push(lead(:wrong_shelf(short.line.place, over.line.place), reasons, short, over))
      continue
    }

    mixed_up = carton_mix_up(short, over)
    if mixed_up is some(found) { cartons.push(found) }

    // A carton may be named like its singles too, but that's the same mix-up.
    other = other_item_lead(short, over) else continue
    if other.is_worth_offering() and other.cause != mixed_up?.cause { others.push(other) }
  }

  others.sort_by(it => -it.score())
  others.truncate(most_lookalikes)
  moves + cartons + others
}

pub fn pair_leads(lines: [Line]) -> List<Lead> {
  index = Index(lines.filter(line => line.surplus() > 0).map(suspect))
  var net = Map<Text, Int>()
  for line in lines { net.get_or_insert(line.place.code, 0) += line.difference() }

  shortages = lines.filter(line => line.shortage() > 0)
  shortages.flat_map(line => leads_for(suspect(line), index, net.get(line.place.code) == 0))
}
