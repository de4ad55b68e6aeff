// A verdict, with the plain count beside it and the votes that it was made of.
import avatar { Avatar }
import locale
import messages { translate }
import ../../share/votes { Choice, Tally }
import ../../src/verdicts { NamedVote, ShownVerdict }
import ./bar { Bar, Part }

table Say                          | text: Literal? {
  score(yes: Int, no: Int)         | `{yes, number} for, {no, number} against`
  weight(weight: Int)              | `Weight {weight}`
  closed(name: Text, date: Text)   | `Closed by {name} on {date}. Each vote keeps the weight that it had then.`
  you(name: Text)                  | `{name} (you)`
  renamed(name: Text, today: Text) | `{name} (now {today})`
}

Say is translated

// Both names are shown, so that one that was borrowed for a vote hides nobody.
pub fn known_as(name: Text, name_now: Text?) -> Text {
  if name_now is some(today) { say(:renamed(name, today)) } else { name }
}

pub table side_name(side: Choice?) -> Text {
  some(:yes) => translate("Yes")
  some(:no)  => translate("No")
  none       => translate("Tie")
}

// The class that gives a side its color.
table side_class(side: Choice?) -> Literal {
  some(:yes) => "yes"
  some(:no)  => "no"
  none       => "tie"
}

pub view Side(side: Choice?) { <b class="side {side_class(side)}">{side_name(side)}</b> }

// A tally in brief, with the yes side's figure first.
pub view TallyLine(tally: Tally) {
  <span class="number" title={say(:score(tally.yes, tally.no))}>
    <Side side={tally.winner()}/> " {tally.yes}–{tally.no}"
  </span>
}

pub view BothTallies(weighted: Tally, plain: Tally) {
  <dl class="tallies">
    <div><dt>{translate("Weighted verdict")}</dt><dd><TallyLine tally={weighted}/></dd></div>
    <div><dt>{translate("Plain count")}</dt><dd><TallyLine tally={plain}/></dd></div>
  </dl>
}

pub view VerdictCard(verdict: ShownVerdict) {
  live sides = verdict.votes.sorted_by(vote => Int(vote.choice))
  live closer = known_as(verdict.closed_by, verdict.closed_by_now)

  <div class="card stack">
    <div class="pair">
      <Count id="weighted" title={translate("Weighted verdict")} tally={verdict.weighted}>
        <Bar parts={@sides.map(vote => Part { side: vote.choice, size: vote.weight })}/>
      </Count>
      <Count id="plain" title={translate("Plain count")} tally={verdict.plain}>
        <Bar parts={@sides.map(vote => Part { side: vote.choice, size: 1 })}/>
      </Count>
    </div>
    if verdict.weighted.winner() != verdict.plain.winner() {
      <p class="alert">{translate("The weights changed the answer here.")}</p>
    }
    <small class="muted">{say(:closed(@closer, locale.moment_date(verdict.closed_at)))}</small>
  </div>
}

view Count(title: Str, tally: Tally, children: view(), ...div) {
  <div class="count" ...>
    <h3>{title}</h3>
    <strong class={side_class(tally.winner())}>{side_name(tally.winner())}</strong>
    children()
    <p>{say(:score(tally.yes, tally.no))}</p>
  </div>
}

pub view Voters(votes: List<NamedVote>) {
  <div class="columns voters">
    <VoterList
      id="said-yes"
      title={translate("Said yes")}
      votes={votes.filter(it => it.choice is :yes)}
    />
    <VoterList
      id="said-no"
      title={translate("Said no")}
      votes={votes.filter(it => it.choice is :no)}
    />
  </div>
}

view VoterList(title: Str, votes: List<NamedVote>, ...section) {
  <section ...>
    <h2>{title}</h2>
    if votes.is_empty() { <p class="muted">{translate("Nobody.")}</p> }
    <ul class="list">
      for i, vote in votes key i {
        name = known_as(vote.name, vote.name_now)
        <li>
          <Avatar name={vote.name}/>
          <div>
            <b>
              if vote.is_mine { {say(:you(name))} } else { {name} }
            </b>
            if not vote.reason.is_blank() { <small class="as-typed">{vote.reason}</small> }
          </div>
          <span class="badge">{say(:weight(vote.weight))}</span>
        </li>
      }
    </ul>
  </section>
}
