// Where a head buyer prepares a sample.
import calls
import editing { Draft }
import messages { translate }
import router
import widgets/dialog
import ../../share/garment { Color, Garment, Kind }
import ../../src/drafts
import ../../src/plans { ShownPlan }
import ../../src/samples { ShownSample }
import ../../src/tries
import ./collection_words
import ./garment_facts { GarmentFacts }
import ./garment_words { color_name, kind_name }
import ./layout { Field, Shell }
import ./photo_picker { AwaitedPhotos, PhotoPicker, has_unsaved_photo }
import ./grouping { plan_of }
import ./sketch { Sketch }
import ./try_links { TryLinks }

view NewSample() at "/desk/new" in Shell {
  var typed = Draft<Garment>.blank()

  <title>{translate("New sample")}</title>
  <div class="spread">
    <div class="picture wide-only">
      <Sketch kind={@typed.kind.value() else :dress} color={@typed.color.value() else :black}/>
    </div>
    <div class="stack">
      <h1>{translate("New sample")}</h1>
      <form
        edits={edit @typed}
        key={1}
        on.submit={
          id = await Server.drafts.add(form)
          form.reset()
          router.replace("/desk/drafts/{id}")
        }
      >
        <GarmentFields garment={edit @typed}/>
        <footer>
          <span class="muted">{translate("You can add a photo next.")}</span>
          <button class="primary">{translate("Save draft")}</button>
        </footer>
      </form>
    </div>
  </div>
}

view DraftScreen(id: Text) at "/desk/drafts/{id}" in Shell {
  live draft = await Server.drafts.get(id)
  live all_plans = await Server.plans.list()
  live links = await Server.tries.links(id)
  var is_editing = false

  <title>{@draft.garment.name}</title>
  <div class="spread">
    <PhotoPicker draft={@draft}/>
    <div class="stack">
      <TryLinks links={@links}/>
      if @is_editing {
        <h1>{translate("Edit the draft")}</h1>
        <DraftEditor draft={@draft} on.close={@is_editing = false}/>
      } else {
        <GarmentFacts garment={@draft.garment}>
          <span class="badge">{translate("Draft")}</span>
        </GarmentFacts>
        <DraftButtons
          draft={@draft}
          in_plan={plan_of(id, @all_plans)}
          on.edit={@is_editing = true}
        />
      }
    </div>
  </div>
}

view DraftButtons(draft: ShownSample, in_plan: ShownPlan?, on.edit) {
  live stale_guard = calls.deciding_on(draft)

  fn open_vote() {
    is_sure = await dialog.confirm(
      translate("Open the vote?"),
      detail: translate(
        "The team will see this sample, and its details and target can no longer change."
      ),
      accept: translate("Open it"),
    )
    if not is_sure { return }

    id = await Server.samples.open_vote(@stale_guard.seen)
    router.replace("/samples/{id}")
  }

  fn delete() {
    question = translate("Delete this draft?")
    if await dialog.confirm(question, accept: translate("Delete it"), is_destructive: true) {
      await Server.drafts.delete(@stale_guard.seen)
      photo_picker.discard_unsaved(draft.id)
      router.replace("/desk")
    }
  }

  <div class="card stack">
    <p>{translate("The team can't see this sample yet.")}</p>
    if in_plan is some(shown) {
      <p>{translate("This draft is in a collection, so its vote opens with the others.")}</p>
      <a href="/desk/collections/{shown.id}">
        {collection_words.part_of(shown.plan.terms.value.name)}
      </a>
    }
    <AwaitedPhotos drafts={[draft]}/>
    <div class="row">
      if in_plan is none {
        <button class="primary" disabled={has_unsaved_photo(draft)} on.click={await open_vote()}>
          {translate("Open the vote")}
        </button>
      }
      <button on.click={on.edit()}>{translate("Edit")}</button>
      <button class="ghost end" on.click={await delete()}>{translate("Delete")}</button>
    </div>
  </div>
}

view DraftEditor(draft: ShownSample, on.close) {
  var typed = Draft.of(draft.garment)

  <form
    edits={edit @typed}
    key={draft.id}
    on.submit={
      await Server.drafts.update(draft.id, form)
      on.close()
    }
  >
    <GarmentFields garment={edit @typed}/>
    <footer>
      <button class="primary">{translate("Save draft")}</button>
      <button type="button" on.click={on.close()}>{translate("Cancel")}</button>
    </footer>
  </form>
}

view GarmentFields(edit garment: Draft<Garment>) {
  <Field label={translate("Name")} value={edit @garment.name} required autocomplete="off"/>
  <div class="pair">
    <label>
      {translate("Kind")}
      <select value={edit @garment.kind}>
        for kind in Kind.all { <option value={kind.name}>{kind_name(kind)}</option> }
      </select>
    </label>
    <label>
      {translate("Color")}
      <select value={edit @garment.color}>
        for color in Color.all { <option value={color.name}>{color_name(color)}</option> }
      </select>
    </label>
    <Field
      label={translate("Price in lira")}
      inputmode="decimal"
      value={edit @garment.price}
      required
    />
    <Field label={translate("Sales target")} type="number" value={edit @garment.target} required/>
  </div>
  <p class="muted">
    {translate(
      "The target is how many pieces have to sell for a yes to be right. It's fixed once the vote opens."
    )}
  </p>
  <div>
    <label>
      {translate("Notes for the team")}
      <textarea
        value={edit @garment.notes}
        placeholder={translate("Fabric, fit, sizes, season")}
      ></textarea>
    </label>
  </div>
}
