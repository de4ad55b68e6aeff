// A person's own weight, and the calls that it comes from.
import messages { translate }
import ../../share/weights { Score, starting_weight }
import ../../src/history
import ./call_table { CallTable }
import ./layout { Shell }
import ./weight_chart { WeightChart }

table Say             | text: Literal? {
  limited(total: Int) | `That adds up to {total, number}, but a weight stays between 1 and 10.`
}

Say is translated

view WeightScreen() at "/weight" in Shell {
  live my_calls = await Server.history.my_calls()
  live judgments = @my_calls.map(call => call.judgment)
  live judged = @judgments.filter(it => it is not :unjudged)

  <title>{translate("Your vote's weight")}</title>
  <header>
    <hgroup>
      <h1>{translate("Your vote's weight")}</h1>
      <p>
        {translate(
          "A yes is right if the sample met its target, and a no is right if it missed. Samples that weren't made, or that sold out below target, change nothing."
        )}
      </p>
    </hgroup>
  </header>
  <div class="columns">
    <WeightSum score={Score.of(@judgments)}/>
    <div class="card stack wide">
      <h2>{translate("How it has moved")}</h2>
      if @judged.is_empty() {
        <p class="muted">
          {translate("It will move when sales prove one of your calls right or wrong.")}
        </p>
      } else {
        <WeightChart judgments={@judged}/>
      }
    </div>
  </div>
  <section>
    <h2>{translate("Your calls")}</h2>
    <CallTable my_calls={@my_calls}/>
  </section>
}

view WeightSum(score: Score) {
  <div class="card stack">
    <dl class="sum">
      <div><dt>{translate("Everyone starts at")}</dt><dd>"{starting_weight}"</dd></div>
      <div><dt>{translate("Right calls")}</dt><dd class="success">"+{score.right}"</dd></div>
      <div><dt>{translate("Wrong calls")}</dt><dd class="danger">"−{score.wrong}"</dd></div>
      <div><dt>{translate("Your vote weighs")}</dt><dd>"{score.weight()}"</dd></div>
    </dl>
    if score.total() != score.weight() { <p class="muted">{say(:limited(score.total()))}</p> }
  </div>
}
