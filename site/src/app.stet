import icons { Icon }
import ./session
import ./views/cards { Cards }
import ./views/paste_screen { PasteScreen }

view Page() {
  var is_editing = false
  live is_pasting = @is_editing or session.lines.is_empty()

  <div class="app">
    <header class="top-bar">
      <span class="name"><Icon name={icons.boxes}/>"Leftovers Explained"</span>
      if not @is_pasting {
        <button class="ghost" on.click={@is_editing = true}>"Edit sheets"</button>
      }
    </header>
    if @is_pasting {
      <PasteScreen on.close={@is_editing = false}/>
    } else {
      <main>
        <h1>
          "{session.lines.count(line => line.difference() != 0)} of {session.lines.size.with_noun("line", "lines")} still to explain"
        </h1>
        <Cards/>
      </main>
    }
  </div>
}
