// The largest mixture that some bottles can make, and the one that limits it.
import ../../share/shelved { ShelfBottle }
import ./words

pub view LimitSummary(bottles: List<ShelfBottle>) {
  live limit = shelved.limit_of(bottles)

  if @limit is some(limit) {
    bottle = bottles[limit.bottle]
    <div class="largest">
      <span class="muted">"The largest mixture possible"</span>
      <strong>{words.ml(limit.total_ml)}</strong>
      <p>
        "Limited by the bottle of {words.bottle(bottle.collected_on, bottle.portion)}, which has "
        if bottle.spare_ml() > 0 {
          <span class="unbroken">{words.ml(bottle.spare_ml())}</span>
        } else {
          "nothing"
        }
        " above its reserve."
      </p>
    </div>
  }
}
