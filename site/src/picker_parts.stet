// What both planners show of a bottle, on a month's plank or on the tiles for exact dates.
import ../../share/shelved { ShelfBottle }
import ./words

// Its box and its date. `on.tick` gives its id, and whether it's now chosen.
pub view TickBox(bottle: ShelfBottle, is_chosen: Bool, on.tick: (Text, Bool)) {
  live name = words.bottle(bottle.collected_on, bottle.portion)

  <strong>
    <input
      type="checkbox"
      aria-label="Use {@name}"
      checked={is_chosen}
      on.change={on.tick((bottle.id, checked))}
    />
    {@name}
  </strong>
}

pub view LimitBadge() { <em class="badge warning">"Limit"</em> }

pub view Notes(bottles: List<ShelfBottle>) {
  for bottle in bottles if not bottle.note.is_blank() {
    <p class="note">
      <strong>"{words.bottle(bottle.collected_on, bottle.portion)}: "</strong>{bottle.note}
    </p>
  }
}
