// One side's text, and what the page makes of it.
import icons { Icon }
import uploads
import ../reading/columns { Editor, Paste }
import ../reading/grid { Grid, Role, Side }
import ../reading/notes { notes_about }
import ../reading/sheet { Sheet }
import ./amounts { exact_money }

const remarks_at_first = 5

table hint(side: Side) -> Str {
  :books => "Item code, shelf, quantity and unit cost. Descriptions and pack sizes help."
  :count => "Item code, shelf and the quantity that was found."
}

table example(side: Side) -> Str {
  :books => "Paste from a spreadsheet, like this:\n\nItem code\tShelf\tOn hand\tUnit cost\nBRG-6205\tB-02\t36\t11.50"
  :count => "Paste from a spreadsheet, like this:\n\nItem code\tShelf\tCounted\nBRG-6205\tB-02\t12"
}

pub view PasteBox(side: Side, edit paste: Paste, found: Sheet, currency: Str) {
  var file_problem = ""
  var editor = Editor()

  fn retype(text: Str) {
    @editor.retype(edit @paste, text, side)
    @file_problem = ""
  }

  fn choose(column: Int, role: Role) { @editor.choose(edit @paste, found.grid.roles, column, role) }

  action open(files: List<File>) {
    restart if running

    file = files.first() else return
    if await Files.read_text(file) is some(text) {
      retype(text)
    } else {
      @file_problem =
        "That file isn't UTF-8 text. Open it in your spreadsheet, and paste its cells here."
    }
  }

  <uploads.DropZone class="box" data-side={side.name} on.files={open(value)}>
    <header>
      <hgroup><h2>{side.title}</h2><p>{hint(side)}</p></hgroup>
      <uploads.FileButton
        class="ghost small"
        accept=".csv,.tsv,.txt"
        multiple={false}
        on.files={open(value)}
      >
        <Icon name={icons.folder_open}/>"Open a CSV"
      </uploads.FileButton>
    </header>
    // Excel copies a picture along with its cells, so a paste is kept from the drop zone.
    <textarea
      aria-label={side.title}
      placeholder={example(side)}
      spellcheck="false"
      wrap="off"
      value={@paste.text}
      on.input={retype(value)}
      on.paste={event.stop_propagation()}
    ></textarea>
    if not @file_problem.is_empty() { <p class="alert danger" role="alert">{@file_problem}</p> }
    if not found.grid.rows.is_empty() {
      if @editor.has_dropped_choices() {
        <p class="alert warning" role="alert">
          "The headings changed, so your column choices were dropped. Check the columns below."
        </p>
      }
      <ColumnChoices side={side} cells={found.grid} on.change={choose(value.0, value.1)}/>
      <Verdict side={side} found={found} currency={currency}/>
    }
  </uploads.DropZone>
}

view ColumnChoices(side: Side, cells: Grid, on.change: (Int, Role)) {
  <div class="choices">
    for column, role in cells.roles key column {
      <label>
        <span>
          {cells.headings.get(column) else cells.rows.first()?.cells.get(column) else "…"}
        </span>
        <select
          aria-label="{side.title}, column {column + 1}"
          value={role}
          on.change={on.change((column, value))}
        >
          for choice in side.roles() + [Role.ignored] {
            <option value={choice.name}>{choice.label}</option>
          }
        </select>
      </label>
    }
  </div>
}

view Verdict(side: Side, found: Sheet, currency: Str) {
  live lacking = found.grid.lacking(side).map(role => role.label.lower_ascii())

  <div class="verdict" role="status">
    if @lacking.is_empty() {
      <p class="status success">"Read {found.entries.size.with_noun("line", "lines")}"</p>
    } else {
      <p class="status warning">"Choose a column for: {@lacking.join(", ")}"</p>
    }
    <Remarks class="problems" remarks={found.problems.map(it => it.describe())}/>
    <Remarks class="notes" remarks={notes_about(found, cost => exact_money(cost, currency))}/>
  </div>
}

view Remarks(remarks: List<Text>, ...ul) {
  var shows_all = false
  live shown = if @shows_all { remarks.size } else { min(remarks.size, remarks_at_first) }

  if remarks.is_empty() { return }
  <ul tabindex="-1" ...>
    for remark in remarks[..@shown] { <li>{remark}</li> }
    if remarks.size > @shown {
      <li>
        <button class="ghost small" on.click={@shows_all = true}>
          "Show {remarks.size - @shown} more"
        </button>
      </li>
    }
  </ul>
}
