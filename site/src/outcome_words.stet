// How an outcome and a judgment are described, in the reader's language.
import icons { Icon }
import messages { translate }
import ../../share/garment { Pieces }
import ../../share/weights { Judgment, Outcome, Showing }

table Say                    | text: Literal? {
  sold(sold: Int, made: Int) | `{sold, number} sold of {made, number} made`
}

Say is translated

pub fn describe(outcome: Outcome) -> Text {
  match outcome {
    :undecided => translate("Not decided")
    :not_made => translate("Not made")
    :in_production => translate("In production")
    :sold(sales) => say(:sold(sales.sold, sales.made))
  }
}

pub fn status(outcome: Outcome, target: Pieces) -> Text {
  :sold(sales) = outcome else return describe(outcome)
  match sales.showing(target) {
    :met => translate("Met its target")
    :missed => translate("Missed its target")
    :sold_out_below => translate("Sold out below target")
  }
}

pub view OutcomeBadge(outcome: Outcome, target: Pieces) {
  live showing: Showing? = if outcome is :sold(sales) { sales.showing(target) } else { none }

  <span
    class="badge"
    class.success={@showing is some(:met)}
    class.danger={@showing is some(:missed)}
  >
    {status(outcome, target)}
  </span>
}

pub view JudgmentMark(judgment: Judgment) {
  match judgment {
    :right => <span class="success mark"><Icon name={icons.check}/>{translate("Right call")}</span>
    :wrong => <span class="danger mark"><Icon name={icons.x}/>{translate("Wrong call")}</span>
    :unjudged => <span class="muted">{translate("No change")}</span>
  }
}
