// The boxes in which a head buyer ticks a collection's drafts.
import messages { translate }
import ../../src/samples { ShownSample }
import ./garment_words
import ./picture { Picture }

table Say            | text: Literal? {
  chosen(count: Int) | `{count, plural, =0 {No drafts chosen} one {# draft chosen} other {# drafts chosen}}`
}

Say is translated

// `was_saved` is whether its draft was in the saved collection when the box was last set. If the
// two agree, the buyer hasn't changed the box, and it follows what's saved.
pub data DraftBox { is_ticked: Bool, was_saved: Bool }

// By draft id.
pub type DraftBoxes = Map<Text, DraftBox>

// The offered drafts that the buyer has added.
pub fn ticked(boxes: DraftBoxes, offered: [ShownSample]) -> List<Text> {
  offered
    .map(it => it.id)
    .filter(id => boxes.get(id) == DraftBox { is_ticked: true, was_saved: false })
}

// The drafts that she has taken out.
pub fn unticked(boxes: DraftBoxes) -> List<Text> {
  boxes.keys().filter(id => boxes.get(id) == DraftBox { is_ticked: false, was_saved: true })
}

// A box goes if another buyer takes its draft. With `remembers_gone_drafts`, it's as this buyer
// left it if the draft is freed again.
pub view DraftChoices(
  offered: List<ShownSample>,
  saved: List<Text> = [],
  edit boxes: DraftBoxes,
  remembers_gone_drafts: Bool = false,
  field: HtmlName? = none,  // For a form that reads the ticked ids itself.
) {
  task follow_other_buyers {
    restart on offered, saved

    @boxes.retain((id, box) => {
      box.is_ticked != box.was_saved and (remembers_gone_drafts or offered.any(it => it.id == id))
    })

    for draft in offered {
      is_saved = saved.has(draft.id)
      _ = @boxes.get_or_insert(draft.id, DraftBox { is_ticked: is_saved, was_saved: is_saved })
    }
  }

  // Stet only puts ticks back after a reload if no handler has written to a map. So each box is
  // tied to its field, and this writes nothing unless another buyer has moved the draft.
  fn catch_up(id: Text) {
    if @boxes[id].was_saved != saved.has(id) { @boxes[id].was_saved = saved.has(id) }
  }

  <fieldset class="draft-choices">
    <legend>{say(:chosen(offered.count(it => @boxes.get(it.id)?.is_ticked == true)))}</legend>
    if offered.is_empty() {
      <p class="muted">{translate("No draft is free. You can add some later.")}</p>
    }
    for draft in offered if @boxes.has(draft.id) {
      <label>
        <input
          type="checkbox"
          name={field}
          value={draft.id}
          aria-label={draft.garment.name}
          checked={edit @boxes[draft.id].is_ticked}
          on.change={catch_up(draft.id)}
        />
        <Picture sample={draft}/>
        <span>
          <b>{draft.garment.name}</b>
          <small>{garment_words.summary(draft.garment)}</small>
        </span>
      </label>
    }
  </fieldset>
}
