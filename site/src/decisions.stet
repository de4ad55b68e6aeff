// Where a head buyer enters what became of a whole collection, in one save.
import calls { CallError }
import messages { translate }
import extra/data_table { column }
import widgets/dialog
import widgets/toasts
import ../../share/garment { Pieces }
import ../../share/weights { Outcome, PiecesSold, Sales }
import ../../src/collections { RankedSample }
import ../../src/outcomes { Change, Standing }
import ./outcome_words { describe }
import ./ranking_table { RankingCell, on_one_page, rows_of }
import ./unsaved_rows { Decision, Typed, Unsaved, unsaved_rows }

table Say                | text: Literal? {
  decision(sample: Text) | `Decision on {sample}`
  made(sample: Text)     | `{sample}: pieces made`
  sold(sample: Text)     | `{sample}: pieces sold`
  changed(outcome: Text) | `This was changed meanwhile to “{outcome}”. Save again to replace that.`
  unsaved(count: Int)    | `{count, plural, one {# row has} other {# rows have}} unsaved changes.`
}

Say is translated

pub view DecisionForm(id: Text, ranked: List<RankedSample>, weeks: Int) {
  live standings = ranked.map(it => it.standing)
  live unsaved = unsaved_rows(id, @standings)
  live count = @unsaved.by_sample.size

  // allow(unchecked-edit): each changed row carries what was seen, and the server checks that.
  <form
    class="decisions"
    data-never-store=""
    on.submit={await save(id, @standings, @unsaved, form)}
  >
    <DecisionTable ranked={ranked} weeks={weeks} unsaved={@unsaved}/>
    <p class="muted">
      {translate("Sales can change their voters' weights from now on. No verdict or rank changes.")}
    </p>
    <footer class.has-changes={@count > 0}>
      <button class="primary">{translate("Save changes")}</button>
      if @count > 0 {
        <b role="status">{say(:unsaved(@count))}</b>
        <button type="button" class="ghost end" on.click={await discard(@unsaved)}>
          {translate("Discard changes")}
        </button>
      }
    </footer>
  </form>
}

view DecisionTable(ranked: List<RankedSample>, weeks: Int, unsaved: unsaved_rows) {
  live columns =
    ranking_table.columns() + [column("fields", translate("Decision and sales"), has_data: false)]
  live table = data_table.table(rows_of(ranked), row => row.ranked.sample.id, @columns, on_one_page)

  <data_table.Table id="ranking" table={@table} label={translate("Ranking")}>
    view cell(row, field) {
      sample = row.ranked.sample
      if field == "fields" {
        <DecisionFields
          position={row.position}
          name={sample.garment.name}
          saved={row.ranked.standing.outcome}
          unsaved={unsaved.by_sample.get(sample.id)?.typed}
          on.change={unsaved.change(sample.id, value)}
        />
      } else {
        <RankingCell ranked={row.ranked} field={field} weeks={weeks}/>
      }
    }
  </data_table.Table>
}

// The fields follow what's saved unless the buyer has changed the row.
view DecisionFields(position: Int, name: Text, saved: Outcome, unsaved: Typed?, on.change: Typed) {
  live shown = unsaved else Typed.of(saved)

  <div class="decision">
    <select
      name="rows[{position}].decision"
      aria-label={say(:decision(name))}
      value={@shown.decision}
      on.change={on.change(Typed { ..@shown, decision: value })}
    >
      if saved is :undecided { <option value="undecided">{describe(:undecided)}</option> }
      <option value="in_production">{describe(:in_production)}</option>
      <option value="not_made">{describe(:not_made)}</option>
      <option value="sold">{translate("Made and sold")}</option>
    </select>
    if @shown.decision is :sold {
      <label>
        {translate("Pieces made")}
        <input
          name="rows[{position}].made"
          aria-label={say(:made(name))}
          type="number"
          value={@shown.made}
          on.input={on.change(Typed { ..@shown, made: value })}
          required
        />
      </label>
      <label>
        {translate("Pieces sold")}
        <input
          name="rows[{position}].sold"
          aria-label={say(:sold(name))}
          type="number"
          value={@shown.sold}
          on.input={on.change(Typed { ..@shown, sold: value })}
          required
        />
      </label>
    }
    if unsaved is not none {
      <span class="badge warning unsaved">{translate("Unsaved")}</span>
    }
  </div>
}

// ## Saving and discarding

// The form reads each row's two numbers, so that it marks any that are blank or out of range.
data Figures { made: Pieces?, sold: PiecesSold? }

// Returns none if the figures can't be right.
fn outcome_of(decision: Decision, figures: Figures) -> Outcome? {
  match decision {
    :undecided => Outcome.undecided
    :in_production => Outcome.in_production
    :not_made => Outcome.not_made
    :sold => {
      (made, sold) = (try figures.made, try figures.sold)
      if sold > made { return none }
      Outcome.sold(Sales { made, sold })
    }
  }
}

// Fails with a mark on each changed row whose figures can't be right.
fn changes_in(unsaved: Map<Text, Unsaved>, standings: [Standing], rows: [Figures]) -> List<Change> {
  var changes = List<Change>(), problems = List<CallError>()
  for i, figures in rows {
    row = unsaved.get(standings[i].sample_id) else continue
    if outcome_of(row.typed.decision, figures) is some(outcome) {
      changes.push(Change { seen: row.seen, outcome })
    } else {
      problems.push(calls.invalid("You can't sell more than were made.", field: "rows[{i}].sold"))
    }
  }

  if not problems.is_empty() { fail calls.invalid_fields(problems) }
  changes
}

fn save(id: Text, standings: List<Standing>, unsaved: unsaved_rows, rows: List<Figures>) {
  (sent, changes) = (unsaved.by_sample.values(), changes_in(unsaved.by_sample, standings, rows))
  saved = await Server.outcomes.record_all(id, changes) catch refusal {
    if refusal.code == "changed_elsewhere" { await mark_changed_rows(id, unsaved, changes) }
    fail refusal
  }

  unsaved.forget(sent, start_from: saved)
  toasts.show(translate("Your changes are saved."), kind: :success)
}

// Fails with a mark on each of these rows that a colleague has changed.
fn mark_changed_rows(id: Text, unsaved: unsaved_rows, changes: List<Change>) {
  :closed(latest) = (await Server.collections.get(id)).stage else return
  var problems = List<CallError>()
  for i, row in latest {
    now = row.standing
    if changes.any(it => it.seen.sample_id == now.sample_id and it.seen != now) {
      unsaved.see(now)
      problems.push(
        calls.invalid(say(:changed(describe(now.outcome))), field: "rows[{i}].decision")
      )
    }
  }

  if not problems.is_empty() { fail calls.invalid_fields(problems) }
}

fn discard(unsaved: unsaved_rows) {
  is_sure = unsaved.by_sample.size == 1
    or await dialog.confirm(
      translate("Discard your unsaved changes?"),
      accept: translate("Discard them"),
      is_destructive: true,
    )
  if is_sure { unsaved.discard_all() }
}
