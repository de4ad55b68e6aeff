// Where a head buyer prepares a collection.
import calls
import editing { Draft }
import messages { translate }
import router
import widgets/dialog
import ../../share/collection { Places, Weeks }
import ../../share/garment { Name }
import ../../src/collections
import ../../src/drafts
import ../../src/plans { Details, Plan, ShownPlan }
import ../../src/samples { ShownSample }
import ./collection_words
import ./garment_words
import ./layout { Field, Shell }
import ./photo_picker { AwaitedPhotos, has_unsaved_photo }
import ./picture { Picture }

table Say            | text: Literal? {
  chosen(count: Int) | `{count, plural, =0 {No drafts chosen} one {# draft chosen} other {# drafts chosen}}`
}

Say is translated

view NewCollection() at "/desk/new-collection" in Shell {
  live all_drafts = await Server.drafts.list()
  live all_plans = await Server.plans.list()
  var typed = Draft<Plan>.blank()
  live offered = outside(@all_plans, @all_drafts)
  live gone = @typed.draft_ids.filter(id => not @offered.any(it => it.id == id.text())).size

  // If another buyer takes a ticked draft, its box goes, and nobody could untick it.
  task drop_those_that_have_gone {
    run while @gone > 0

    @typed.draft_ids.retain(id => @offered.any(it => it.id == id.text()))
  }

  <title>{translate("New collection")}</title>
  <h1>{translate("New collection")}</h1>
  <form
    edits={edit @typed}
    key={1}
    on.submit={
      id = await Server.plans.add(form)
      form.reset()
      router.replace("/desk/collections/{id}")
    }
  >
    <DetailFields name={edit @typed.name} places={edit @typed.places} weeks={edit @typed.weeks}/>
    <DraftChoices offered={@offered} chosen_count={@typed.draft_ids.size}>
      view box(draft) {
        <input
          type="checkbox"
          aria-label={draft.garment.name}
          value={draft.id}
          checked={edit @typed.draft_ids}
        />
      }
    </DraftChoices>
    <footer><button class="primary">{translate("Save collection")}</button></footer>
  </form>
}

view PlanScreen(id: Text) at "/desk/collections/{id}" in Shell {
  live shown = await Server.plans.get(id)
  live all_drafts = await Server.drafts.list()
  live all_plans = await Server.plans.list()
  var is_editing = false

  <title>{@shown.plan.name}</title>
  if @is_editing {
    <h1>{translate("Edit the collection")}</h1>
    <PlanEditor
      shown={@shown}
      offered={outside(@all_plans.filter(it => it.id != id), @all_drafts)}
      on.close={@is_editing = false}
    />
  } else {
    <header>
      <hgroup>
        <h1 class="as-typed">{@shown.plan.name}</h1>
        <p id="terms">{collection_words.terms(@shown.plan.places, @shown.plan.weeks)}</p>
      </hgroup>
      <span class="badge">{translate("In preparation")}</span>
    </header>
    <PlanButtons shown={@shown} on.edit={@is_editing = true}/>
    if @shown.drafts.is_empty() { <p class="muted">{translate("No drafts.")}</p> }
    <ul id="drafts" class="rail">
      for draft in @shown.drafts {
        <li>
          <a href="/desk/drafts/{draft.id}" aria-label={draft.garment.name}>
            <Picture sample={draft}/>
            <h3>{draft.garment.name}</h3>
          </a>
          <p class="muted">{garment_words.summary(draft.garment)}</p>
        </li>
      }
    </ul>
  }
}

pub fn plan_of(draft_id: Text, among: [ShownPlan]) -> ShownPlan? {
  among.first_where(it => it.plan.draft_ids.has(draft_id))
}

fn outside(others: [ShownPlan], all_drafts: [ShownSample]) -> List<ShownSample> {
  all_drafts.filter(draft => plan_of(draft.id, others) is none)
}

view PlanButtons(shown: ShownPlan, on.edit) {
  live decision = calls.deciding_on(shown)

  fn open_votes() {
    is_sure = await dialog.confirm(
      translate("Open all the votes?"),
      detail: translate(
        "The team will see this collection. Nothing about it can change then, and no sample can join it."
      ),
      accept: translate("Open them"),
    )
    if not is_sure { return }

    id = await Server.collections.open_votes(@decision.seen)
    router.replace("/collections/{id}")
  }

  fn delete() {
    is_sure = await dialog.confirm(
      translate("Delete this collection?"),
      detail: translate("Its drafts are kept."),
      accept: translate("Delete it"),
      is_destructive: true,
    )
    if not is_sure { return }

    await Server.plans.delete(@decision.seen)
    router.replace("/desk")
  }

  <div class="card stack">
    <p>{translate("The team can't see this collection yet.")}</p>
    if shown.drafts.size < 2 {
      <p class="muted">{translate("A collection needs at least two samples to open.")}</p>
    }
    <AwaitedPhotos drafts={shown.drafts}/>
    <div class="row">
      <button
        class="primary"
        disabled={shown.drafts.size < 2 or shown.drafts.any(it => has_unsaved_photo(it))}
        on.click={await open_votes()}
      >
        {translate("Open the votes")}
      </button>
      <button on.click={on.edit()}>{translate("Edit")}</button>
      <button class="ghost end" on.click={await delete()}>{translate("Delete")}</button>
    </div>
  </div>
}

view PlanEditor(shown: ShownPlan, offered: List<ShownSample>, on.close) {
  var typed =
    Draft.of(Details { name: shown.plan.name, places: shown.plan.places, weeks: shown.plan.weeks })

  // The boxes that this buyer has changed, by draft id. The rest follow what's saved.
  var changed = Map<Text, Bool>()
  live chosen =
    offered.map(it => it.id).filter(id => @changed.get(id) else shown.plan.draft_ids.has(id))
  live ticked = @chosen.filter(id => @changed.has(id))
  live unticked = @changed.keys().filter(id => @changed.get(id) == false)

  fn set_box(id: Text, is_ticked: Bool) {
    if is_ticked == shown.plan.draft_ids.has(id) {
      _ = @changed.swap_remove(id)
    } else {
      @changed[id] = is_ticked
    }
  }

  <form
    edits={edit @typed}
    key={shown.id}
    on.submit={
      await Server.plans.update(shown.id, @ticked, @unticked, form)
      on.close()
    }
  >
    <DetailFields name={edit @typed.name} places={edit @typed.places} weeks={edit @typed.weeks}/>
    <DraftChoices offered={offered} chosen_count={@chosen.size}>
      view box(draft) {
        <input
          type="checkbox"
          aria-label={draft.garment.name}
          checked={@chosen.has(draft.id)}
          on.change={set_box(draft.id, checked)}
        />
      }
    </DraftChoices>
    <footer>
      <button class="primary">{translate("Save collection")}</button>
      <button type="button" on.click={on.close()}>{translate("Cancel")}</button>
    </footer>
  </form>
}

view DetailFields(edit name: Draft<Name>, edit places: Draft<Places>, edit weeks: Draft<Weeks>) {
  <Field label={translate("Name")} value={edit @name} required autocomplete="off"/>
  <div class="pair">
    <Field label={translate("Places")} type="number" value={edit @places} required/>
    <Field label={translate("Weeks on sale")} type="number" value={edit @weeks} required/>
  </div>
  <p class="muted">
    {translate(
      "Places are how many samples the shop can make. The weeks tell people which sales to count."
    )}
  </p>
}

view DraftChoices(offered: List<ShownSample>, chosen_count: Int, box: view(ShownSample)) {
  <fieldset class="draft-choices">
    <legend>{say(:chosen(chosen_count))}</legend>
    if offered.is_empty() {
      <p class="muted">{translate("No draft is free. You can add some later.")}</p>
    }
    for draft in offered {
      <label>
        box(draft)
        <Picture sample={draft}/>
        <span>
          <b>{draft.garment.name}</b>
          <small>{garment_words.summary(draft.garment)}</small>
        </span>
      </label>
    }
  </fieldset>
}
