// How an outcome and a judgment are described, in the reader's language.
import icons { Icon }
import messages { translate }
import ../../share/garment { Pieces }
import ../../share/weights { Judgment, Outcome }

table Say                    | text: Literal? {
  sold(sold: Int, made: Int) | `{sold, number} sold of {made, number} made`
}

Say is translated

pub fn describe(outcome: Outcome) -> Text {
  match outcome {
    :undecided => translate("Not decided")
    :not_made => translate("Not made")
    :in_production => translate("In production")
    :sold(sales) => say(:sold(sales.sold, sales.made))
  }
}

pub fn status(outcome: Outcome, target: Pieces) -> Text {
  match outcome.met_target(target) {
    some(true) => translate("Met its target")
    some(false) => translate("Missed its target")
    none => describe(outcome)
  }
}

pub view OutcomeBadge(outcome: Outcome, target: Pieces) {
  live is_met = outcome.met_target(target)

  <span class="badge" class.success={@is_met == true} class.danger={@is_met == false}>
    {status(outcome, target)}
  </span>
}

pub view JudgmentMark(judgment: Judgment) {
  match judgment {
    :right => <span class="success mark"><Icon name={icons.check}/>{translate("Right call")}</span>
    :wrong => <span class="danger mark"><Icon name={icons.x}/>{translate("Wrong call")}</span>
    :unjudged => <span class="muted">{translate("No change")}</span>
  }
}
