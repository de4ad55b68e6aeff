// Where a head buyer says whether a sample was made, and how it sold.
import calls
import messages { translate }
import ../../share/garment { Pieces }
import ../../share/weights { Outcome, PiecesSold, Sales }
import ../../src/outcomes { Standing }
import ./layout { Field }

pub view OutcomeButtons(standing: Standing, target: Pieces) {
  live stale_guard = calls.deciding_on(standing)
  live sales: Sales? = if standing.outcome is :sold(entered) { entered } else { none }
  var is_entering = false

  fn record(outcome: Outcome) {
    await Server.outcomes.record(@stale_guard.seen, outcome)
    @is_entering = false
  }

  if @is_entering {
    <SalesForm
      saved={@sales}
      target={target}
      on.save={await record(value)}
      on.cancel={@is_entering = false}
    />
  } else {
    <div class="row">
      match standing.outcome {
        :undecided => {
          <button class="primary" on.click={await record(:in_production)}>
            {translate("Make it")}
          </button>
          <button on.click={await record(:not_made)}>{translate("Don't make it")}</button>
        }
        :not_made => {
          <button on.click={await record(:in_production)}>{translate("Make it after all")}</button>
        }
        :in_production => {
          <button class="primary" on.click={@is_entering = true}>{translate("Enter sales")}</button>
          <button class="ghost end" on.click={await record(:not_made)}>
            {translate("It wasn't made")}
          </button>
        }
        :sold(_) => <button on.click={@is_entering = true}>{translate("Correct the sales")}</button>
      }
    </div>
  }
}

view SalesForm(saved: Sales?, target: Pieces, on.save: Outcome, on.cancel) {
  var typed_made: Int? = saved.map(it => Int(it.made))

  fn save(made: Pieces, sold: PiecesSold) {
    if sold > made {
      fail calls.invalid("You can't sell more than were made.", field: "sold")
    }

    await on.save(:sold(Sales { made, sold }))
  }

  // allow(unchecked-edit): the save carries a Seen, which stops it if the sales have changed.
  <form on.submit={await save(form)}>
    <div class="pair">
      <Field
        label={translate("Pieces made")}
        name="made"
        type="number"
        value={digits(saved?.made)}
        required
        autofocus
        on.input={@typed_made = value.to_int()}
      />
      <Field
        label={translate("Pieces sold")}
        name="sold"
        type="number"
        value={digits(saved?.sold)}
        required
      />
    </div>
    if @typed_made is some(made) and made < target {
      <p class="alert warning">
        {translate(
          "That's fewer than the target. If every piece sells, no call is right or wrong. If any is left unsold, a no is right."
        )}
      </p>
    }
    <p class="muted">
      {translate("This can change its voters' weights from now on. No verdict changes.")}
    </p>
    <div class="row">
      <button class="primary">{translate("Save sales")}</button>
      <button type="button" on.click={on.cancel()}>{translate("Cancel")}</button>
      if saved is not none {
        <button type="button" class="ghost end" on.click={await on.save(:in_production)}>
          {translate("Remove the sales")}
        </button>
      }
    </div>
  </form>
}

pub fn digits(count: Int?) -> Text {
  if count is some(number) { "{number}" } else { "" }
}
