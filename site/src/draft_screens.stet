// Where a head buyer prepares a sample.
import editing { Draft }
import messages { translate }
import router
import ../../share/garment { Color, Garment, Kind }
import ../../src/drafts
import ./garment_words { color_name, kind_name }
import ./layout { Field, Shell }

view NewSample() at "/desk/new" in Shell {
  var typed = Draft<Garment>.blank()

  <title>{translate("New sample")}</title>
  <h1>{translate("New sample")}</h1>
  <form
    edits={edit @typed}
    key={1}
    on.submit={
      _ = await Server.drafts.add(form)
      form.reset()
      router.replace("/desk")
    }
  >
    <GarmentFields garment={edit @typed}/>
    <footer><button class="primary">{translate("Save draft")}</button></footer>
  </form>
}

view GarmentFields(edit garment: Draft<Garment>) {
  <Field label={translate("Name")} value={edit @garment.name} required autocomplete="off"/>
  <div class="pair">
    <label>
      {translate("Kind")}
      <select value={edit @garment.kind}>
        for kind in Kind.all { <option value={kind.name}>{kind_name(kind)}</option> }
      </select>
    </label>
    <label>
      {translate("Color")}
      <select value={edit @garment.color}>
        for color in Color.all { <option value={color.name}>{color_name(color)}</option> }
      </select>
    </label>
    <Field
      label={translate("Price in lira")}
      type="number"
      step="0.01"
      value={edit @garment.price}
      required
    />
    <Field label={translate("Sales target")} type="number" value={edit @garment.target} required/>
  </div>
  <p class="muted">
    {translate(
      "The target is how many pieces have to sell for a yes to be right. It's fixed once the vote opens."
    )}
  </p>
  <div>
    <label>
      {translate("Notes for the team")}
      <textarea
        value={edit @garment.notes}
        placeholder={translate("Fabric, fit, sizes, season")}
      ></textarea>
    </label>
  </div>
}
