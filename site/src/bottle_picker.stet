// The bottles that may go in a mixture, each with a box to tick and its pour drawn in it.
import ../../share/recipes { Pour }
import ../../share/shelved { ShelfBottle }
import ./bottle_drawing { BottleDrawing, Legend }
import ./picker_parts { LimitBadge, Notes, TickBox }
import ./words

// `on.tick` gives a bottle's id, and whether it's now chosen.
pub view BottlePicker(
  bottles: List<ShelfBottle>,
  chosen: List<ShelfBottle>,
  pours: List<Pour>,
  limiting_id: Text?,
  on.tick: (Text, Bool),
) {
  <div class="card stack">
    if bottles.is_empty() {
      <p class="empty">"No bottles were collected in this month."</p>
    }
    <ul class="plank large">
      for bottle in bottles {
        is_chosen = chosen.has(bottle)
        <li>
          <label class="place" class.left-out={not is_chosen}>
            <BottleDrawing
              bottle={bottle}
              full_ml={bottle_drawing.scale_for(bottles)}
              pour_ml={pours.first_where(it => it.bottle_id == bottle.id)?.ml else 0}
            />
            <TickBox bottle={bottle} is_chosen={is_chosen} on.tick={on.tick(value)}/>
            <span>{words.ml(bottle.remaining_ml)}</span>
            <small>{words.flow(bottle.flow)}</small>
            if limiting_id == bottle.id { <LimitBadge/> }
          </label>
        </li>
      }
    </ul>
    <Legend has_pours/>
    <Notes bottles={chosen}/>
  </div>
}
