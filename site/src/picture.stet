// A sample's picture. It fills the width that it's given.
import ../../share/garment { Garment }
import ../../src/samples { ShownSample }
import ./sketch { Sketch }

pub view Picture(garment: Garment) {
  <div class="picture"><Sketch kind={garment.kind} color={garment.color}/></div>
}

// A sample's name and a small picture, for a row of a table.
pub view SampleLink(sample: ShownSample) {
  <div class="sample-link">
    <Picture garment={sample.garment}/>
    <a class="row-link" href="/samples/{sample.id}">{sample.garment.name}</a>
  </div>
}
