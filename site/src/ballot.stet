// Where someone casts their own vote.
import editing { Draft }
import icons { Icon }
import messages { translate }
import widgets/toasts
import ../../share/votes { Choice, Vote }
import ../../src/samples { Poll, ShownSample }
import ../../src/voting

table Say                | text: Literal? {
  vote_yes(sample: Text) | `Yes to {sample}`
  vote_no(sample: Text)  | `No to {sample}`
  turnout(count: Int)    | `{count, plural, =0 {No votes yet} one {# vote so far} other {# votes so far}}`
}

Say is translated

pub fn turnout(poll: Poll) -> Text { say(:turnout(poll.turnout)) }

// A button only shows as pressed once the server has the vote.
pub view ChoiceButtons(sample: ShownSample, chosen: Choice?) {
  <div class="choices">
    <button
      class="yes"
      aria-label={say(:vote_yes(sample.garment.name))}
      aria-pressed={chosen is some(:yes)}
      on.click={await Server.voting.cast(sample.id, :yes)}
    >
      <Icon name={icons.thumbs_up}/>
      {translate("Yes")}
    </button>
    <button
      class="no"
      aria-label={say(:vote_no(sample.garment.name))}
      aria-pressed={chosen is some(:no)}
      on.click={await Server.voting.cast(sample.id, :no)}
    >
      <Icon name={icons.thumbs_down}/>
      {translate("No")}
    </button>
  </div>
}

pub view BallotCard(sample: ShownSample, poll: Poll) {
  <div class="card stack">
    <h2>{translate("Will it reach its target?")}</h2>
    <ChoiceButtons sample={sample} chosen={poll.my_vote?.choice}/>
    if poll.my_vote is some(vote) {
      <ReasonForm key={vote.choice.name} sample_id={sample.id} vote={vote}/>
    }
    <p class="muted with-icon">
      <Icon name={icons.eye_off}/>
      {translate(
        "Only you can see your vote, and you can change it until the close. Then the team sees it, with your name and reason."
      )}
    </p>
  </div>
}

view ReasonForm(sample_id: Text, vote: Vote) {
  var typed = Draft.of(vote)

  <form
    edits={edit @typed}
    key={sample_id}
    on.submit={
      await Server.voting.explain(sample_id, form)
      toasts.show(translate("Your reason is saved."), kind: :success)
    }
  >
    <div>
      <label>
        {translate("Your reason, if you like")} <textarea value={edit @typed.reason}></textarea>
      </label>
    </div>
    <div class="row">
      <button>{translate("Save reason")}</button>
      <button type="button" class="ghost end" on.click={await Server.voting.take_back(sample_id)}>
        {translate("Take back my vote")}
      </button>
    </div>
  </form>
}
