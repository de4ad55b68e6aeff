// Where a head buyer prepares a collection.
import calls
import editing { Draft }
import format { Flat }
import messages { translate }
import router
import widgets/dialog
import ../../share/collection { Places, Terms, Weeks }
import ../../src/collections
import ../../src/drafts
import ../../src/plans { DraftIds, Plan, ShownPlan }
import ../../src/samples { ShownSample }
import ./collection_words
import ./draft_choices { DraftBoxes, DraftChoices, ticked, unticked }
import ./garment_words
import ./grouping { plan_of }
import ./layout { Field, Shell }
import ./photo_picker { AwaitedPhotos, has_unsaved_photo }
import ./sample_cards { CardTop }

view NewCollection() at "/desk/new-collection" in Shell {
  live all_drafts = await Server.drafts.list()
  live all_plans = await Server.plans.list()
  var typed = Draft<Terms>.blank()
  var boxes = DraftBoxes()

  <title>{translate("New collection")}</title>
  <h1>{translate("New collection")}</h1>
  <form
    edits={edit @typed}
    key={1}
    on.submit={
      id = await add(form)
      form.reset()
      router.replace("/desk/collections/{id}")
    }
  >
    <TermsFields terms={edit @typed}/>
    <DraftChoices offered={outside(@all_plans, @all_drafts)} boxes={edit @boxes} field="draft_ids"/>
    <footer><button class="primary">{translate("Save collection")}</button></footer>
  </form>
}

// The form reads `draft_ids` from the boxes, and so marks them if there are too many.
fn add(terms: Terms, draft_ids: DraftIds) -> Text {
  await Server.plans.add(Plan { terms: Flat(terms), draft_ids })
}

view PlanScreen(id: Text) at "/desk/collections/{id}" in Shell {
  live shown = await Server.plans.get(id)
  live all_drafts = await Server.drafts.list()
  live all_plans = await Server.plans.list()
  live terms = @shown.plan.terms.value
  var is_editing = false

  <title>{@terms.name}</title>
  if @is_editing {
    <h1>{translate("Edit the collection")}</h1>
    <PlanEditor
      shown={@shown}
      offered={outside(@all_plans.filter(it => it.id != id), @all_drafts)}
      on.close={@is_editing = false}
    />
  } else {
    <header>
      <hgroup>
        <h1 class="as-typed">{@terms.name}</h1>
        <p id="terms">{collection_words.terms(@terms)}</p>
      </hgroup>
      <span class="badge">{translate("In preparation")}</span>
    </header>
    <PlanButtons shown={@shown} on.edit={@is_editing = true}/>
    if @shown.drafts.is_empty() { <p class="muted">{translate("No drafts.")}</p> }
    <ul id="drafts" class="rail">
      for draft in @shown.drafts {
        <li>
          <CardTop sample={draft} href="/desk/drafts/{draft.id}"/>
          <p class="muted">{garment_words.summary(draft.garment)}</p>
        </li>
      }
    </ul>
  }
}

fn outside(others: [ShownPlan], all_drafts: [ShownSample]) -> List<ShownSample> {
  all_drafts.filter(draft => plan_of(draft.id, others) is none)
}

view PlanButtons(shown: ShownPlan, on.edit) {
  live stale_guard = calls.deciding_on(shown)

  fn open_votes() {
    is_sure = await dialog.confirm(
      translate("Open all the votes?"),
      detail: translate(
        "The team will see this collection. Nothing about it can change then, and no sample can join it."
      ),
      accept: translate("Open them"),
    )
    if not is_sure { return }

    id = await Server.collections.open_votes(@stale_guard.seen)
    router.replace("/collections/{id}")
  }

  fn delete() {
    is_sure = await dialog.confirm(
      translate("Delete this collection?"),
      detail: translate("Its drafts are kept."),
      accept: translate("Delete it"),
      is_destructive: true,
    )
    if not is_sure { return }

    await Server.plans.delete(@stale_guard.seen)
    router.replace("/desk")
  }

  <div class="card stack">
    <p>{translate("The team can't see this collection yet.")}</p>
    if shown.drafts.size < 2 {
      <p class="muted">{translate("A collection needs at least two samples to open.")}</p>
    }
    <AwaitedPhotos drafts={shown.drafts}/>
    <div class="row">
      <button
        class="primary"
        disabled={shown.drafts.size < 2 or shown.drafts.any(it => has_unsaved_photo(it))}
        on.click={await open_votes()}
      >
        {translate("Open the votes")}
      </button>
      <button on.click={on.edit()}>{translate("Edit")}</button>
      <button class="ghost end" on.click={await delete()}>{translate("Delete")}</button>
    </div>
  </div>
}

view PlanEditor(shown: ShownPlan, offered: List<ShownSample>, on.close) {
  var typed = Draft.of(shown.plan.terms.value)
  var boxes = DraftBoxes()

  <form
    edits={edit @typed}
    key={shown.id}
    on.submit={
      await Server.plans.update(shown.id, ticked(@boxes, offered), unticked(@boxes), form)
      on.close()
    }
  >
    <TermsFields terms={edit @typed}/>
    <DraftChoices
      offered={offered}
      saved={shown.plan.draft_ids}
      boxes={edit @boxes}
      remembers_gone_drafts={true}
    />
    <footer>
      <button class="primary">{translate("Save collection")}</button>
      <button type="button" on.click={on.close()}>{translate("Cancel")}</button>
    </footer>
  </form>
}

view TermsFields(edit terms: Draft<Terms>) {
  <Field label={translate("Name")} value={edit @terms.name} required autocomplete="off"/>
  <div class="pair">
    <Field label={translate("Places")} type="number" value={edit @terms.places} required/>
    <Field label={translate("Weeks on sale")} type="number" value={edit @terms.weeks} required/>
  </div>
  <p class="muted">
    {translate(
      "Places are how many samples the shop can make. The weeks tell people which sales to count."
    )}
  </p>
}
