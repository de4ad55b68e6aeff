// One sample, from its open vote to its sales.
import messages { translate }
import ../../src/account
import ../../src/samples
import ./ballot { BallotCard }
import ./closing { ClosingCard }
import ./garment_facts { GarmentFacts }
import ./layout { Shell }
import ./picture { Picture }

view SampleScreen(id: Text) at "/samples/{id}" in Shell {
  live me = await Server.account.me()
  live found = await Server.samples.get(id)
  live sample = @found.sample

  <title>{@sample.garment.name}</title>
  <div class="spread">
    <Picture garment={@sample.garment}/>
    <div class="stack">
      <GarmentFacts garment={@sample.garment}>
        <span class="badge primary">{translate("Voting is open")}</span>
      </GarmentFacts>
      <BallotCard sample={@sample} poll={@found.poll}/>
      if @me.is_buyer { <ClosingCard sample={@sample}/> }
    </div>
  </div>
}
