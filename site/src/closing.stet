// How a head buyer ends a vote.
import messages { translate }
import router
import widgets/dialog
import ../../src/collections
import ../../src/people
import ../../src/samples { Poll }
import ../../src/verdicts

table Say                       | text: Literal? {
  team(turnout: Int, size: Int) | `Voted so far: {turnout, number}, in a team of {size, number}.`
}

Say is translated

pub view ClosingCard(sample_id: Text, poll: Poll, is_in_collection: Bool) {
  live team_size = Server.people.team_size()

  <div class="card stack">
    <h2>{translate("For the head buyer")}</h2>
    <p>
      if @team_size is some(size) { {say(:team(poll.turnout, size))} }
    </p>
    if is_in_collection {
      <p>{translate("This sample is in a collection, so its vote closes with the others.")}</p>
    }
    <div class="row">
      if not is_in_collection {
        <button class="primary" disabled={poll.turnout == 0} on.click={await close(sample_id)}>
          {translate("Close the vote")}
        </button>
      }
      <button class="ghost end" on.click={await withdraw(sample_id)}>
        {translate("Withdraw")}
      </button>
    </div>
  </div>
}

fn close(id: Text) {
  is_sure = await dialog.confirm(
    translate("Close the vote?"),
    detail: translate("Everyone will see the votes and the verdict. It can't be opened again."),
    accept: translate("Close it"),
  )
  if is_sure { await Server.verdicts.close(id) }
}

fn withdraw(id: Text) {
  is_sure = await dialog.confirm(
    translate("Withdraw this sample?"),
    detail: translate("Its votes are thrown away unseen, and it goes back among your drafts."),
    accept: translate("Withdraw it"),
    is_destructive: true,
  )
  if not is_sure { return }

  draft_id = await Server.samples.withdraw(id)
  router.replace("/desk/drafts/{draft_id}")
}

pub view CollectionClosingCard(id: Text) {
  <div class="card stack">
    <h2>{translate("For the head buyer")}</h2>
    <div class="row">
      <button class="primary" on.click={await close_collection(id)}>
        {translate("Close the votes")}
      </button>
      <button class="ghost end" on.click={await withdraw_collection(id)}>
        {translate("Withdraw the collection")}
      </button>
    </div>
  </div>
}

fn close_collection(id: Text) {
  is_sure = await dialog.confirm(
    translate("Close all the votes?"),
    detail: translate("Everyone will see the votes and the ranking. They can't be opened again."),
    accept: translate("Close them"),
  )
  if is_sure { await Server.verdicts.close_collection(id) }
}

fn withdraw_collection(id: Text) {
  is_sure = await dialog.confirm(
    translate("Withdraw this collection?"),
    detail: translate("All its votes are thrown away unseen, and it goes back into preparation."),
    accept: translate("Withdraw it"),
    is_destructive: true,
  )
  if not is_sure { return }

  plan_id = await Server.collections.withdraw(id)
  router.replace("/desk/collections/{plan_id}")
}
