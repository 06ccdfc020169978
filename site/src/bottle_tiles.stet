// The bottles that may go in a mixture for exact dates. A year's are too many for one plank, so
// each is a tile to tap, and the tiles wrap.
import ../../share/shelved { ShelfBottle }
import ./picker_parts { LimitBadge, Notes, TickBox }
import ./words

// `on.tick` gives a bottle's id, and whether it's now chosen.
pub view BottleTiles(
  bottles: List<ShelfBottle>,
  chosen: List<ShelfBottle>,
  limiting_id: Text?,
  on.tick: (Text, Bool),
) {
  fn tick_all(is_chosen: Bool) {
    for bottle in bottles { on.tick((bottle.id, is_chosen)) }
  }

  <div class="card stack">
    if bottles.is_empty() {
      <p class="empty">"No bottle has a day inside these dates."</p>
    } else {
      <div class="row">
        <strong>"{chosen.size} of {bottles.size} ticked"</strong>
        <button class="small end" on.click={tick_all(true)}>"Tick all"</button>
        <button class="small" on.click={tick_all(false)}>"Untick all"</button>
      </div>
    }
    <ul class="tiles">
      for bottle in bottles {
        is_chosen = chosen.has(bottle)
        <li>
          <label class="tile" class.left-out={not is_chosen}>
            <TickBox bottle={bottle} is_chosen={is_chosen} on.tick={on.tick(value)}/>
            <span>
              {words.ml(bottle.remaining_ml)}
              if limiting_id == bottle.id { " " <LimitBadge/> }
            </span>
            if bottle.portion is some(portion) {
              <small>"{words.flow(bottle.flow)}, {words.days_counted(portion)} days"</small>
              <small>"Counts {words.flow(portion.counted_flow)}"</small>
            }
          </label>
        </li>
      }
    </ul>
    <Notes bottles={chosen}/>
  </div>
}
