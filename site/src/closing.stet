// How a head buyer ends a vote.
import messages { translate }
import router
import widgets/dialog
import ../../src/samples { ShownSample }

pub view ClosingCard(sample: ShownSample) {
  <div class="card stack">
    <h2>{translate("For the head buyer")}</h2>
    <div class="row">
      <button class="ghost end" on.click={await withdraw(sample.id)}>
        {translate("Withdraw")}
      </button>
    </div>
  </div>
}

fn withdraw(id: Text) {
  is_sure = await dialog.confirm(
    translate("Withdraw this sample?"),
    detail: translate("Its votes are thrown away unseen, and it goes back among your drafts."),
    accept: translate("Withdraw it"),
    is_destructive: true,
  )
  if not is_sure { return }

  draft_id = await Server.samples.withdraw(id)
  router.replace("/desk/drafts/{draft_id}")
}
