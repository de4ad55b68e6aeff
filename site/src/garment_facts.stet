// The top of a sample's own screen. Its children are the badges that say how far it has got.
import messages { translate }
import ../../share/garment { Garment }
import ./garment_words { color_name, kind_name }

pub view GarmentFacts(garment: Garment, weeks: Int? = none, children: view()) {
  <div class="row">children()</div>
  <hgroup>
    <h1 class="as-typed">{garment.name}</h1>
    <p>"{kind_name(garment.kind)} · {color_name(garment.color)}"</p>
  </hgroup>
  if not garment.notes.is_blank() { <p class="as-typed">{garment.notes}</p> }
  <dl class="stats facts">
    <div>
      <dt>{translate("Sales target")}</dt><dd>{garment_words.pieces(garment.target, weeks)}</dd>
    </div>
    <div><dt>{translate("Price")}</dt><dd>{garment_words.price(garment)}</dd></div>
  </dl>
}
