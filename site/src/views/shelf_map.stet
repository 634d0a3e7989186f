// The storeroom from above, with an arc for each card that joins two shelves.
import ../floor { Floor, State, Tile }
import ../rules/explanation { Cause }
import ../session
import ./amounts { money }

pub view ShelfMap(causes: List<Cause>, pointed_at: Cause?, edit chosen: Text?) {
  live plan = floor.lay_out(session.ledger)
  live most_at_stake = max(@plan.tiles.map(it => it.at_stake.units).max() else 0, 1)
  live lit = causes.filter(it => it == pointed_at).flat_map(it => it.places()).map(it => it.shelf)

  <aside aria-label="Shelf map">
    <hgroup>
      <h2>"The shelves"</h2><p>"Deeper color means more money. Pick a shelf to see its cards."</p>
    </hgroup>
    <div class="scroller">
      <div class="floor" style.width="{floor.width}px" style.height="{@plan.height}px">
        for aisle in @plan.aisles { <b class="aisle" style.top="{aisle.y}px">{aisle.name}</b> }
        for tile in @plan.tiles {
          <TileButton
            tile={tile}
            heat={F64(tile.at_stake.units) / F64(@most_at_stake)}
            class.lit={@lit.has(tile.shelf)}
            aria-pressed={@chosen == tile.shelf}
            on.click={@chosen = if @chosen == tile.shelf { none } else { tile.shelf }}
          />
        }
        <svg aria-hidden="true">
          for cause in causes key cause {
            <Hop plan={@plan} cause={cause} is_lit={cause == pointed_at}/>
          }
        </svg>
      </div>
    </div>
    <ul>
      for state in State.all { <li class="is-{state.name}"><i></i>{state.label}</li> }
    </ul>
  </aside>
}

view TileButton(tile: Tile, heat: F64, ...button) {
  live description = "{tile.shelf}: {money(tile.at_stake, session.currency)} unexplained"

  <button
    class="plain tile is-{tile.state.name}"
    aria-label={@description}
    data-tip={@description}
    style.left="{tile.x}px"
    style.top="{tile.y}px"
    style.width="{floor.tile_size}px"
    style.height="{floor.tile_size}px"
    ...
  >
    <i style.opacity="{(heat.sqrt() * 0.55).round_to(2)}"></i>
    <span>{tile.label}</span>
  </button>
}

view Hop(plan: Floor, cause: Cause, is_lit: Bool) {
  [short, over] = cause.places() else return
  arc = plan.arc(short.shelf, over.shelf) else return

  <g class.lit={is_lit}>
    <path d="M {arc.from.x} {arc.from.y} Q {arc.bend.x} {arc.bend.y} {arc.to.x} {arc.to.y}"/>
    <circle cx={arc.to.x} cy={arc.to.y} r="2.5"/>
  </g>
}
