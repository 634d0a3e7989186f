// Finds the lines on which cartons and singles were taken for each other.
import ../rules/ledger { Balance, Ledger }
import ../rules/stock { Pack }
import ./clues { Clue, Lead }

const usual_packs: List<Pack> = [6, 10, 12, 20, 24, 25, 36, 48, 50, 100, 144, 200, 250, 500, 1000]

pub fn usual_pack(cartons: Int, singles: Int) -> Pack? {
  usual_packs.first_where(pack => cartons * pack == singles)
}

fn carton_lead(balance: Balance) -> Lead? {
  if balance.unexplained == 0 { return none }
  line = balance.line
  expected = line.book + balance.corrected
  (lesser, greater) = (min(expected, line.counted), max(expected, line.counted))
  pack = line.pack else try usual_pack(lesser, greater)

  // Each carton is one in the lesser figure, and a whole pack in the greater.
  gap = greater - lesser
  if gap % (pack - 1) != 0 or gap / (pack - 1) > lesser { return none }

  var clues: List<Clue> = if line.pack is none {
    [:usual_pack, :guessed_pack]
  } else {
    [:listed_pack]
  }

  if lesser * pack == greater { clues.push(:whole_line) }
  if pack < usual_packs[0] { clues.push(:small_pack) }
  if balance.unexplained < 0 {
    return Lead { cause: :cartons_as_singles(line.place, pack), clues }
  }

  Lead { cause: :singles_as_cartons(line.place, pack), clues }
}

pub fn carton_leads(ledger: Ledger) -> List<Lead> {
  var leads = List<Lead>()
  for _, balance in ledger.balances {
    if carton_lead(balance) is some(lead) and lead.is_worth_offering() { leads.push(lead) }
  }

  leads
}
