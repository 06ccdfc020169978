// A mixture as a measuring cylinder on its side, with a band for each bottle's pour.
import ../../share/recipes { Pour }
import ./words

pub view MixtureDrawing(pours: List<Pour>) {
  live total_ml = pours.sum(pour => pour.ml)

  <div class="cylinder" aria-hidden="true">
    for pour in pours if pour.ml > 0 {
      <div style.width="{(100.0 * F64(pour.ml) / F64(@total_ml)).round_to(2)}%">
        <span>{words.day(pour.collected_on)}</span>
      </div>
    }
  </div>
}
