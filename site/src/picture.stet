// A sample's picture. It fills the width that it's given.
import ../../share/garment { Garment }
import ./sketch { Sketch }

pub view Picture(garment: Garment) {
  <div class="picture"><Sketch kind={garment.kind} color={garment.color}/></div>
}
