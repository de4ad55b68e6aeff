// Where someone casts their own vote.
import editing { Draft }
import icons { Icon }
import messages { translate }
import widgets/toasts
import ../../share/votes { Choice, Vote }
import ../../src/samples { Poll, ShownSample }
import ../../src/voting

table Say                | text: Literal? {
  vote_yes(sample: Text) | `Yes to {sample}`
  vote_no(sample: Text)  | `No to {sample}`
  turnout(count: Int)    | `{count, plural, =0 {No votes yet} one {# vote so far} other {# votes so far}}`
}

Say is translated

pub fn turnout(poll: Poll) -> Text { say(:turnout(poll.turnout)) }

// `choice` is none for taking a vote back.
data Press { choice: Choice?, has_failed: Bool = false }

// The last press on each sample, by its id, until that's saved.
var unsaved = Map<Text, Press>()

// A button that awaits its own save drops presses meanwhile, so each press goes through this. An
// earlier one's call still goes ahead, but a tab's mutations are saved in order.
action press(sample_id: Text, choice: Choice?) {
  restart if running for sample_id

  @unsaved[sample_id] = Press { choice }
  {
    if choice is some(side) {
      await Server.voting.cast(sample_id, side)
    } else {
      await Server.voting.take_back(sample_id)
    }
  } catch refusal {
    @unsaved[sample_id] = Press { choice, has_failed: true }
    fail refusal
  }

  _ = @unsaved.swap_remove(sample_id)
}

// A button only shows as pressed once the server has the vote.
pub view ChoiceButtons(sample: ShownSample, chosen: Choice?) {
  live last = @unsaved.get(sample.id)

  <div class="choices">
    <button
      class="yes"
      class.sending={@last == Press { choice: :yes }}
      aria-label={say(:vote_yes(sample.garment.name))}
      aria-pressed={chosen is some(:yes)}
      on.click={press(sample.id, :yes)}
    >
      <Icon name={icons.thumbs_up}/>
      {translate("Yes")}
    </button>
    <button
      class="no"
      class.sending={@last == Press { choice: :no }}
      aria-label={say(:vote_no(sample.garment.name))}
      aria-pressed={chosen is some(:no)}
      on.click={press(sample.id, :no)}
    >
      <Icon name={icons.thumbs_down}/>
      {translate("No")}
    </button>
    if @last is some(lost) and lost.has_failed and lost.choice != chosen {
      <p class="danger" role="alert">{translate("Your last press wasn't saved.")}</p>
    }
  </div>
}

pub view BallotCard(sample: ShownSample, poll: Poll) {
  <div class="card stack">
    <h2>{translate("Will it reach its target?")}</h2>
    <ChoiceButtons sample={sample} chosen={poll.my_vote?.choice}/>
    if poll.my_vote is some(vote) {
      <ReasonForm key={vote.choice.name} sample_id={sample.id} vote={vote}/>
    }
    <p class="muted with-icon">
      <Icon name={icons.eye_off}/>
      {translate(
        "Only you can see your vote, and you can change it until the close. Then the team sees it, with your name and reason."
      )}
    </p>
  </div>
}

view ReasonForm(sample_id: Text, vote: Vote) {
  var typed = Draft.of(vote)

  <form
    id="reason"
    edits={edit @typed}
    key={sample_id}
    on.submit={
      await Server.voting.explain(sample_id, form)
      toasts.show(translate("Your reason is saved."), kind: :success)
    }
  >
    <div>
      <label>
        {translate("Your reason, if you like")} <textarea value={edit @typed.reason}></textarea>
      </label>
    </div>
  </form>

  // These are outside the form, which takes no presses while it's being saved.
  <div class="row">
    <button form="reason">{translate("Save reason")}</button>
    <button class="ghost end" on.click={press(sample_id, none)}>
      {translate("Take back my vote")}
    </button>
  </div>
}
