// The choices that were made in reading a sheet, which its owner should know about.
import ../rules/stock { Cost }
import ./costs { items_with_several_costs }
import ./numbers { is_ambiguous }
import ./packs { items_with_several_packs }
import ./sheet { Sheet }

pub fn notes_about(sheet: Sheet, write_cost: fn(Cost) -> Text) -> List<Text> {
  on_style(sheet)
    + on_title(sheet)
    + on_repeats(sheet)
    + on_costs(sheet, write_cost)
    + on_packs(sheet)
    + on_quotes(sheet)
    + on_spellings(sheet)
}

fn on_style(sheet: Sheet) -> List<Text> {
  figures = sheet.grid.column(:quantity) + sheet.grid.column(:cost)
  cell = figures.first_where(it => is_ambiguous(it)) else return []
  how = if cell.contains(sheet.style.group_mark) { "thousands" } else { "having decimals" }
  ["“{cell}” is read as {how}. If that's wrong, change “Numbers look like”."]
}

fn on_title(sheet: Sheet) -> List<Text> {
  if sheet.grid.title_lines == 0 { return [] }
  ["Skipped {sheet.grid.title_lines.with_noun("line", "lines")} above the headings."]
}

fn on_repeats(sheet: Sheet) -> List<Text> {
  repeats = sheet.entries.size - Set.of(sheet.entries.map(entry => entry.place)).size
  if repeats == 0 { return [] }
  ["Added {repeats.with_noun("line", "lines")} to an earlier one for the same item and shelf."]
}

fn on_costs(sheet: Sheet, write_cost: fn(Cost) -> Text) -> List<Text> {
  items_with_several_costs(sheet.entries)
    .map((code, cost) => "{code} has more than one cost, so {write_cost(cost)} is used.")
}

fn on_packs(sheet: Sheet) -> List<Text> {
  items_with_several_packs(sheet.entries).map(
    code => "{code} has several pack sizes, so a line has one only if its own rows agree on it."
  )
}

fn on_quotes(sheet: Sheet) -> List<Text> {
  sheet.grid.rows
    .filter(row => row.line_breaks > 0)
    .map(
      row => "Quotes join lines {row.line} to {row.line + row.line_breaks}, so they're read as one."
    )
}

fn on_spellings(sheet: Sheet) -> List<Text> {
  var other_names = Map<Text, List<Text>>()
  for name, shelf in sheet.spellings { other_names.get_or_insert(shelf, []).push(name) }
  other_names.map((shelf, names) => {
    are = if names.size == 1 { "is" } else { "are" }
    "{names.join(" and ")} {are} read as {shelf}, the shelf in the books."
  })
}
