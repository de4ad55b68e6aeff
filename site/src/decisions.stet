// Where a head buyer enters what became of a whole collection, in one save.
import calls { CallError }
import messages { translate }
import widgets/toasts
import ../../share/garment { Pieces }
import ../../share/weights { Outcome, PiecesSold, Sales }
import ../../src/collections
import ../../src/outcomes { Change, Standing }
import ./outcome_forms { digits }
import ./outcome_words { describe }

table Say                | text: Literal? {
  decision(sample: Text) | `Decision on {sample}`
  made(sample: Text)     | `{sample}: pieces made`
  sold(sample: Text)     | `{sample}: pieces sold`
  changed(outcome: Text) | `This was changed meanwhile to “{outcome}”. Save again to replace that.`
}

Say is translated

type Decision = undecided | in_production | not_made | sold

table decision_in(outcome: Outcome) -> Decision {
  :undecided     => :undecided
  :in_production => :in_production
  :not_made      => :not_made
  :sold(_)       => :sold
}

// What one row's fields hold. The figures are only there for `:sold`.
data Typed { decision: Decision, made: Pieces?, sold: PiecesSold? }

// Returns none if the figures can't be right.
fn Typed.outcome(self) -> Outcome? {
  match @decision {
    :undecided => Outcome.undecided
    :in_production => Outcome.in_production
    :not_made => Outcome.not_made
    :sold => {
      (made, sold) = (try @made, try @sold)
      if sold > made { return none }
      Outcome.sold(Sales { made, sold })
    }
  }
}

// Its children draw a `DecisionFields` for each of the standings, in the same order.
pub view DecisionForm(id: Text, standings: List<Standing>, children: view()) {
  // The screen follows other people's changes, but the buyer may not have noticed one. So a row is
  // compared with how it stood when they opened the screen, saved it or were told of a change.
  var known = Map.of(standings, it => (it.sample_id, it))
  var save_count = 0

  fn save(rows: List<Typed>) {
    var changes = List<Change>(), problems = List<CallError>()
    for i, row in rows {
      if row.outcome() is some(outcome) {
        if outcome == standings[i].outcome { continue }
        changes.push(Change { seen: @known[standings[i].sample_id], outcome })
      } else {
        problems.push(calls.invalid("You can't sell more than were made.", field: "rows[{i}].sold"))
      }
    }

    if not problems.is_empty() { fail calls.invalid_fields(problems) }
    saved = await Server.outcomes.record_all(id, changes) catch refusal {
      if refusal.code == "changed_elsewhere" { await mark_changed_rows(changes) }
      fail refusal
    }

    for standing in saved { @known[standing.sample_id] = standing }
    @save_count += 1
    toasts.show(translate("Your changes are saved."), kind: :success)
  }

  fn mark_changed_rows(changes: List<Change>) {
    :closed(ranked) = (await Server.collections.get(id)).stage else return
    var problems = List<CallError>()
    for i, row in ranked {
      now = row.standing
      if changes.any(it => it.seen.sample_id == now.sample_id and it.seen != now) {
        @known[now.sample_id] = now
        problems.push(
          calls.invalid(say(:changed(describe(now.outcome))), field: "rows[{i}].decision")
        )
      }
    }

    if not problems.is_empty() { fail calls.invalid_fields(problems) }
  }

  // allow(unchecked-edit): each changed row carries what was seen, and the server checks that.
  <form class="decisions" key={@save_count} on.submit={await save(form)}>
    children()
    <footer>
      <span class="muted">
        {translate(
          "Sales can change their voters' weights from now on. No verdict or rank changes."
        )}
      </span>
      <button class="primary">{translate("Save changes")}</button>
    </footer>
  </form>
}

// The fields follow what's saved until the buyer begins to change one of them.
pub view DecisionFields(position: Int, name: Text, saved: Outcome) {
  var began_with: Outcome? = none
  var chosen: Decision? = none
  live shown = @began_with else saved
  live sales: Sales? = if @shown is :sold(entered) { entered } else { none }

  <div class="decision" on.input={@began_with = @shown}>
    <select
      name="rows[{position}].decision"
      aria-label={say(:decision(name))}
      value={decision_in(@shown).name}
      on.change={@chosen = Decision.from_name(value)}
    >
      if @shown is :undecided { <option value="undecided">{describe(:undecided)}</option> }
      <option value="in_production">{describe(:in_production)}</option>
      <option value="not_made">{describe(:not_made)}</option>
      <option value="sold">{translate("Made and sold")}</option>
    </select>
    if (@chosen else decision_in(@shown)) is :sold {
      <label>
        {translate("Pieces made")}
        <input
          name="rows[{position}].made"
          aria-label={say(:made(name))}
          type="number"
          value={digits(@sales?.made)}
          required
        />
      </label>
      <label>
        {translate("Pieces sold")}
        <input
          name="rows[{position}].sold"
          aria-label={say(:sold(name))}
          type="number"
          value={digits(@sales?.sold)}
          required
        />
      </label>
    }
  </div>
}
