// The picture on a card: two bins and what passed between them, or one bin and its cartons.
import icons { Icon }
import ../rules/explanation { Explanation }
import ../rules/stock { Place }
import ../session
import ./amounts { signed, units }
import ./tags { Code, Difference, Shelf }

const most_cartons_drawn = 12

pub view Diagram(explanation: Explanation) {
  <div class="diagram">
    match explanation.cause {
      :cartons_as_singles(place, pack) | :singles_as_cartons(place, pack) => {
        <Bin place={place} other={place} explanation={explanation}/>
        <Cartons count={explanation.quantity} pack={pack}/>
      }
      else => if explanation.cause.places() is [short, over] {
        <Bin place={short} other={over} explanation={explanation}/>
        <span class="arrow"><Icon name={icons.arrow_right}/></span>
        <Bin place={over} other={short} explanation={explanation}/>
      }
    }
  </div>
}

view Bin(place: Place, other: Place, explanation: Explanation) {
  balance = session.ledger.balances.get(place) else return
  line = balance.line
  left = balance.unexplained + explanation.missing_at(place) - explanation.extra_at(place)

  <div class="bin" class.short={line.difference() < 0} class.over={line.difference() > 0}>
    <div class="top"><Shelf name={place.shelf}/><Difference count={line.difference()}/></div>
    <Code code={place.code} other={other.code}/>
    <span class="name">
      if line.cost is none { "Not in the books" } else { {line.name} }
    </span>
    <small>"Books {units(line.book)}, count {units(line.counted)}"</small>
    if balance.corrected != 0 {
      <small>"{signed(balance.corrected)} already explained"</small>
    }
    if left != 0 { <small class="left">"This leaves {signed(left)}"</small> }
  </div>
}

view Cartons(count: Int, pack: Int) {
  <div class="cartons">
    <div class="pile" aria-hidden="true">
      for _carton in 0..min(count, most_cartons_drawn) { <span>"{pack}"</span> }
      if count > most_cartons_drawn { "…" }
    </div>
    <b>"{units(count)} × {units(pack)} = {units(count * pack)}"</b>
  </div>
}
