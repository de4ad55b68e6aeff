// Where a head buyer enters what became of a whole collection, in one save.
import calls { CallError }
import json { Json }
import messages { translate }
import storage
import widgets/dialog
import widgets/toasts
import ../../share/garment { Pieces }
import ../../share/weights { Outcome, PiecesSold, Sales }
import ../../src/collections { RankedSample }
import ../../src/outcomes { Change, Standing }
import ./outcome_forms { digits }
import ./outcome_words { describe }
import ./ranking_table { RankingTable }

table Say                | text: Literal? {
  decision(sample: Text) | `Decision on {sample}`
  made(sample: Text)     | `{sample}: pieces made`
  sold(sample: Text)     | `{sample}: pieces sold`
  changed(outcome: Text) | `This was changed meanwhile to “{outcome}”. Save again to replace that.`
  unsaved(count: Int)    | `{count, plural, one {# row has} other {# rows have}} unsaved changes.`
}

Say is translated

pub type Decision = undecided | in_production | not_made | sold

Decision is Json

table decision_in(outcome: Outcome) -> Decision {
  :undecided     => :undecided
  :in_production => :in_production
  :not_made      => :not_made
  :sold(_)       => :sold
}

// What one row's fields show. The figures are as they were typed, and only count for `:sold`.
pub data Typed { decision: Decision, made: Text, sold: Text }

Typed is Json

fn Typed.of(outcome: Outcome) -> Typed {
  sales: Sales? = if outcome is :sold(entered) { entered } else { none }
  Typed { decision: decision_in(outcome), made: digits(sales?.made), sold: digits(sales?.sold) }
}

// A row that the buyer has changed, and how its sample stood as far as she knew.
pub data Unsaved { typed: Typed, seen: Standing }

Unsaved is Json

// Whether the row reads just as it's saved. After Back, `shown` may be older than what she saw.
fn Unsaved.is_settled_by(self, shown: Standing) -> Bool {
  if shown.sample_id != @seen.sample_id or shown.revision < @seen.revision { return false }
  saved = Typed.of(shown.outcome)
  @typed.decision == saved.decision and (saved.decision is not :sold or @typed == saved)
}

// One row's fields, as the form reads them at a save.
data Entered { decision: Decision, made: Pieces?, sold: PiecesSold? }

// Returns none if the figures can't be right.
fn Entered.outcome(self) -> Outcome? {
  match @decision {
    :undecided => Outcome.undecided
    :in_production => Outcome.in_production
    :not_made => Outcome.not_made
    :sold => {
      (made, sold) = (try @made, try @sold)
      if sold > made { return none }
      Outcome.sold(Sales { made, sold })
    }
  }
}

pub view DecisionForm(id: Text, ranked: List<RankedSample>, weeks: Int) {
  // By sample id. This area lasts as long as the tab, and no other account can read it.
  live stored = storage.slot("decisions {id}", Map<Text, Unsaved>(), area: :session)
  live unsaved = @stored.value
  live standings = ranked.map(it => it.standing)

  // The screen follows other people's changes, but the buyer may not have noticed one. So a row is
  // compared with how it stood when they opened the screen, saved it or were told of a change.
  var known = Map.of(ranked, it => (it.sample.id, it.standing))

  live settled = @unsaved.values().filter(row => @standings.any(it => row.is_settled_by(it)))

  // A row that reads as it's saved has nothing to lose, and goes back to following what's saved.
  task forget_settled_rows {
    run while not @settled.is_empty()

    forget(@settled)
  }

  // A row that has been changed again, as during a slow save, is kept.
  fn forget(done: List<Unsaved>) {
    @stored.change(rows => rows.retain((_, row) => not done.has(row)))
  }

  fn change_row(sample_id: Text, typed: Typed) {
    seen = @unsaved.get(sample_id)?.seen else @known[sample_id]
    @known[sample_id] = seen  // in case the row is settled partway through a figure
    @stored.change(rows => rows[sample_id] = Unsaved { typed, seen })
  }

  fn save(rows: List<Entered>) {
    var changes = List<Change>(), problems = List<CallError>()
    for i, row in rows {
      seen = @unsaved.get(@standings[i].sample_id)?.seen else continue
      if row.outcome() is some(outcome) {
        changes.push(Change { seen, outcome })
      } else {
        problems.push(calls.invalid("You can't sell more than were made.", field: "rows[{i}].sold"))
      }
    }

    if not problems.is_empty() { fail calls.invalid_fields(problems) }
    sent = @unsaved.values()
    saved = await Server.outcomes.record_all(id, changes) catch refusal {
      if refusal.code == "changed_elsewhere" { await mark_changed_rows(changes) }
      fail refusal
    }

    for standing in saved { @known[standing.sample_id] = standing }
    forget(sent)
    toasts.show(translate("Your changes are saved."), kind: :success)
  }

  fn mark_changed_rows(changes: List<Change>) {
    :closed(latest) = (await Server.collections.get(id)).stage else return
    var problems = List<CallError>()
    for i, row in latest {
      now = row.standing
      if changes.any(it => it.seen.sample_id == now.sample_id and it.seen != now) {
        @known[now.sample_id] = now
        @stored.change(rows => if edit rows.get(now.sample_id) is some(hers) { hers.seen = now })
        problems.push(
          calls.invalid(say(:changed(describe(now.outcome))), field: "rows[{i}].decision")
        )
      }
    }

    if not problems.is_empty() { fail calls.invalid_fields(problems) }
  }

  fn discard() {
    is_sure = @unsaved.size == 1
      or await dialog.confirm(
        translate("Discard your unsaved changes?"),
        accept: translate("Discard them"),
        is_destructive: true,
      )
    if not is_sure { return }

    for now in @standings.filter(it => @unsaved.has(it.sample_id)) { @known[now.sample_id] = now }
    forget(@unsaved.values())
  }

  // allow(unchecked-edit): each changed row carries what was seen, and the server checks that.
  <form class="decisions" data-never-store="" on.submit={await save(form)}>
    <RankingTable
      ranked={ranked}
      weeks={weeks}
      has_fields={true}
      unsaved={@unsaved}
      on.change={change_row(value.0, value.1)}
    />
    <p class="muted">
      {translate("Sales can change their voters' weights from now on. No verdict or rank changes.")}
    </p>
    <footer class.has-changes={not @unsaved.is_empty()}>
      <button class="primary">{translate("Save changes")}</button>
      if not @unsaved.is_empty() {
        <b role="status">{say(:unsaved(@unsaved.size))}</b>
        <button type="button" class="ghost end" on.click={await discard()}>
          {translate("Discard changes")}
        </button>
      }
    </footer>
  </form>
}

// The fields follow what's saved unless the buyer has changed the row.
pub view DecisionFields(
  position: Int,
  name: Text,
  saved: Outcome,
  unsaved: Typed?,
  on.change: Typed,
) {
  live shown = unsaved else Typed.of(saved)

  <div class="decision">
    <select
      name="rows[{position}].decision"
      aria-label={say(:decision(name))}
      value={@shown.decision}
      on.change={on.change(Typed { ..@shown, decision: value })}
    >
      if saved is :undecided { <option value="undecided">{describe(:undecided)}</option> }
      <option value="in_production">{describe(:in_production)}</option>
      <option value="not_made">{describe(:not_made)}</option>
      <option value="sold">{translate("Made and sold")}</option>
    </select>
    if @shown.decision is :sold {
      <label>
        {translate("Pieces made")}
        <input
          name="rows[{position}].made"
          aria-label={say(:made(name))}
          type="number"
          value={@shown.made}
          on.input={on.change(Typed { ..@shown, made: value })}
          required
        />
      </label>
      <label>
        {translate("Pieces sold")}
        <input
          name="rows[{position}].sold"
          aria-label={say(:sold(name))}
          type="number"
          value={@shown.sold}
          on.input={on.change(Typed { ..@shown, sold: value })}
          required
        />
      </label>
    }
    if unsaved is not none {
      <span class="badge warning unsaved">{translate("Unsaved")}</span>
    }
  </div>
}
