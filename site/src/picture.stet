// A sample's photo, or else its sketch. Each fills the width that it's given.
import messages { translate }
import extra/zoomable { Zoomable }
import ../../src/samples { ShownSample }
import ./sketch { Sketch }

pub view Picture(sample: ShownSample) {
  <div class="picture">
    if sample.photo_id is some(photo_id) {
      // The photo's id is in the address so that a new photo is fetched.
      <img src="/photos/{sample.id}?photo={photo_id}" alt="" loading="lazy"/>
    } else {
      <Sketch kind={sample.garment.kind} color={sample.garment.color}/>
    }
  </div>
}

// For a sample's own screen, where people look closely at the cloth.
pub view LargePicture(sample: ShownSample) {
  if sample.photo_id is some(photo_id) {
    <div class="picture">
      <Zoomable label={translate("Photo")} fills={true}>
        <img src="/photos/{sample.id}?photo={photo_id}" alt={sample.garment.name}/>
      </Zoomable>
    </div>
  } else {
    <Picture sample={sample}/>
  }
}

// A sample's name and a small picture, for a row of a table.
pub view SampleLink(sample: ShownSample) {
  <div class="sample-link">
    <Picture sample={sample}/>
    <a class="row-link" href="/samples/{sample.id}">{sample.garment.name}</a>
  </div>
}
