// A bottle, drawn with its water. The darker water is its reserve.
import ../../share/shelved { ShelfBottle }

// Where the bottle's straight sides begin and end, in the drawing's units.
const bottom = 97.0
const full_height = 64.0

const outline = "M22 12v8c0 3-17 4-17 13v62a5 5 0 0 0 5 5h40a5 5 0 0 0 5-5v-62c0-9-17-10-17-13v-8z"

// The volume that fills a drawing, so that bottles which stand together share one scale.
pub fn scale_for(bottles: [ShelfBottle]) -> Int {
  bottles.map(it => Int(it.volume_ml)).max() else 1
}

// `pour_ml` marks that much at the top of its water.
pub view BottleDrawing(bottle: ShelfBottle, full_ml: Int, pour_ml: Int = 0) {
  live kept_ml = min(bottle.reserve_ml, bottle.remaining_ml)

  <svg class="bottle" viewBox="0 0 60 101" aria-hidden="true">
    <path class="glass" d={outline}/>
    <rect class="cap" x="19" y="2" width="22" height="11" rx="2"/>
    <Water class="gone" from_ml={bottle.remaining_ml} to_ml={bottle.volume_ml} full_ml={full_ml}/>
    <Water class="spare" from_ml={@kept_ml} to_ml={bottle.remaining_ml} full_ml={full_ml}/>
    <Water class="reserve" from_ml={0} to_ml={@kept_ml} full_ml={full_ml}/>
    if pour_ml > 0 {
      <Water
        class={if pour_ml > bottle.spare_ml() { "too-much" } else { "poured" }}
        from_ml={max(0, bottle.remaining_ml - pour_ml)}
        to_ml={bottle.remaining_ml}
        full_ml={full_ml}
      />
    }
    <path class="shine" d="M13 40v46"/>
  </svg>
}

// Stands where a week has no bottle.
pub view MissingBottle() {
  <svg class="bottle" viewBox="0 0 60 101" aria-hidden="true">
    <path class="missing" d={outline}/>
  </svg>
}

view Water(from_ml: Int, to_ml: Int, full_ml: Int, ...rect) {
  live per_ml = full_height / F64(full_ml)

  <rect
    x="8"
    width="44"
    y={(bottom - F64(to_ml) * @per_ml).to_fixed(1)}
    height={(F64(to_ml - from_ml) * @per_ml).to_fixed(1)}
    ...
  />
}

// An ornament for the sign-in screen.
pub view Ornament() {
  <div class="ornament" aria-hidden="true">
    for level in [55, 90, 35, 72] key level {
      <svg class="bottle" viewBox="0 0 60 101">
        <path class="glass" d={outline}/>
        <rect class="cap" x="19" y="2" width="22" height="11" rx="2"/>
        <Water class="spare" from_ml={0} to_ml={level} full_ml={100}/>
      </svg>
    }
  </div>
}

pub view Legend(has_pours: Bool = false) {
  <p class="legend">
    if has_pours { <span class="poured">"This mixture"</span> }
    <span class="spare">"Free to pour"</span>
    <span class="reserve">"Reserve"</span>
    <span class="gone">"Used"</span>
  </p>
}
