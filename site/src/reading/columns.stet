// One side's pasted text, and the columns that were chosen for it by hand: how they're chosen, how
// they're read, and when an edit drops them. Guessing the columns is in grid.stet.
import json { Json }
import ./grid { Grid, Role, Side, read_grid }

// `roles` is none until someone chooses the columns by hand.
pub data Paste is Json { text: Text = "", roles: List<Role>? = none }

pub fn Paste.grid(self, side: Side) -> Grid {
  // A column that was chosen is read as that, however wide or narrow the sheet has become.
  claim if @roles is some(chosen) {
    every column, role in result.roles {
      if column < chosen.size {
        role == chosen[column]
      } else {
        role == :ignored or not chosen.has(role)
      }
    }
  }

  found = read_grid(@text, side)
  chosen = @roles else return found

  // A column that has appeared since is guessed, but never as what another was chosen to be.
  guessed = found.roles.map(role => if chosen.has(role) { Role.ignored } else { role })
  Grid { ..found, roles: List.filled_by(guessed.size, i => chosen.get(i) else guessed[i]) }
}

// A spare separator after the last heading isn't one more.
fn headings_in(text: Str, side: Side) -> List<Text> {
  var headings = read_grid(text, side).headings
  while headings.last() == "" { _ = headings.pop() }
  headings
}

// Columns that were chosen by hand last while the headings are the same, or there are still none.
fn Paste.retyped(self, text: Str, side: Side) -> Paste {
  is_kept = @roles is not none and headings_in(@text, side) == headings_in(text, side)
  Paste { text, roles: if is_kept { @roles } else { none } }
}

// Gives a role to one column, and takes it from any other that had it.
fn reassigned(roles: [Role], column: Int, role: Role) -> List<Role> {
  List.filled_by(roles.size, i => if i == column {
    role
  } else if roles[i] == role {
    Role.ignored
  } else {
    roles[i]
  })
}

// Makes the changes to a Paste for as long as its box is on screen, and isn't saved.
pub type Editor {
  // The sheet as it was before new headings dropped its chosen columns. They return with its
  // headings, since emptying the box or typing a new first row changes those for a moment.
  dropped: Paste?,
}

pub fn Editor.new() -> Editor { Editor { dropped: none } }

pub fn Editor.has_dropped_choices(self) -> Bool { @dropped is not none }

pub fn Editor.retype(edit self, edit paste: Paste, text: Str, side: Side) {
  earlier = @dropped.take() else paste
  paste = earlier.retyped(text, side)
  if paste.roles != earlier.roles { @dropped = earlier }
}

// `shown` is what the columns are read as now. A choice for a column beyond them is kept.
pub fn Editor.choose(edit self, edit paste: Paste, shown: [Role], column: Int, role: Role) {
  earlier: List<Role> = paste.roles else []
  paste.roles = reassigned(shown + earlier[min(shown.size, earlier.size)..], column, role)
  @dropped = none
}
