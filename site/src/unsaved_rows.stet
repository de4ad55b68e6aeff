// The rows of a collection's screen that a head buyer has changed, and hasn't saved.
import json { Json }
import storage
import ../../share/weights { Outcome, Sales }
import ../../src/outcomes { Standing }
import ./outcome_forms { digits }

pub type Decision = undecided | in_production | not_made | sold

Decision is Json

table decision_in(outcome: Outcome) -> Decision {
  :undecided     => :undecided
  :in_production => :in_production
  :not_made      => :not_made
  :sold(_)       => :sold
}

// What one row's fields show. The figures are as they were typed, and only count for `:sold`.
pub data Typed { decision: Decision, made: Text, sold: Text }

Typed is Json

pub fn Typed.of(outcome: Outcome) -> Typed {
  sales: Sales? = if outcome is :sold(entered) { entered } else { none }
  Typed { decision: decision_in(outcome), made: digits(sales?.made), sold: digits(sales?.sold) }
}

// A row that the buyer has changed, and how its sample stood as far as she knew. The screen follows
// other people's changes, but she may not have noticed one, so her save is checked against `seen`.
pub data Unsaved { typed: Typed, seen: Standing }

Unsaved is Json

// Whether the row reads just as it's saved. After Back, `shown` may be older than what she saw.
fn Unsaved.is_settled_by(self, shown: Standing) -> Bool {
  if shown.sample_id != @seen.sample_id or shown.revision < @seen.revision { return false }
  saved = Typed.of(shown.outcome)
  @typed.decision == saved.decision and (saved.decision is not :sold or @typed == saved)
}

// `standings` is what the screen shows of each of the collection's samples.
pub helper unsaved_rows(collection_id: Text, standings: List<Standing>) {
  // This area lasts as long as the tab, and no other account can read it.
  live stored = storage.slot("decisions {collection_id}", Map<Text, Unsaved>(), area: :session)
  pub live by_sample = @stored.value

  // What she last saw of each row that isn't unsaved. A row takes that with it as `seen` when she
  // changes it, and gets a new one in `forget`.
  var starting_points = Map.of(standings, it => (it.sample_id, it))

  // A row that reads as it's saved has nothing to lose, and goes back to following what's saved.
  live settled = @by_sample.values().filter(row => standings.any(it => row.is_settled_by(it)))

  // One that was settled before this visit starts from what the screen opened with.
  task forget_rows_from_earlier_visits {
    if not @settled.is_empty() { forget(@settled, start_from: []) }
  }

  // Any other keeps its `seen`, since a figure can pass through a colleague's as it's typed.
  task forget_settled_rows {
    run while not @settled.is_empty()

    forget(@settled, start_from: @settled.map(it => it.seen))
  }

  pub fn change(sample_id: Text, typed: Typed) {
    seen = @by_sample.get(sample_id)?.seen else @starting_points[sample_id]
    @stored.change(rows => rows[sample_id] = Unsaved { typed, seen })
  }

  // For when she has been told of a colleague's change, which may have settled her row.
  pub fn see(now: Standing) {
    if @by_sample.has(now.sample_id) {
      @stored.change(rows => if edit rows.get(now.sample_id) is some(row) { row.seen = now })
    } else {
      @starting_points[now.sample_id] = now
    }
  }

  pub fn discard_all() {
    forget(@by_sample.values(), start_from: standings.filter(it => @by_sample.has(it.sample_id)))
  }

  // A row that has been changed again, as during a slow save, is kept.
  pub fn forget(done: List<Unsaved>, start_from: List<Standing>) {
    for standing in start_from { @starting_points[standing.sample_id] = standing }
    @stored.change(rows => rows.retain((_, row) => not done.has(row)))
  }
}
