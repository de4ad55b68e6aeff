// One sample, from its open vote to its sales.
import messages { translate }
import ../../src/account
import ../../src/samples
import ../../src/tries
import ./ballot { BallotCard }
import ./closing { ClosingCard }
import ./collection_words
import ./garment_facts { GarmentFacts }
import ./layout { Shell }
import ./outcome { OutcomeCard }
import ./outcome_words { OutcomeBadge }
import ./picture { LargePicture }
import ./try_links { TryAgainButton, TryLinks }
import ./verdict { VerdictCard, Voters }

view SampleScreen(id: Text) at "/samples/{id}" in Shell {
  live me = await Server.account.me()
  live found = await Server.samples.get(id)
  live links = await Server.tries.links(id)
  live sample = @found.sample
  live weeks = @found.collection?.terms.value.weeks

  <title>{@sample.garment.name}</title>
  <div class="spread">
    <LargePicture sample={@sample}/>
    <div class="stack">
      if @found.collection is some(collection) {
        <a class="as-typed" href="/collections/{collection.id}">
          {collection_words.part_of(collection.terms.value.name)}
        </a>
      }
      <TryLinks links={@links}/>
      match @found.stage {
        :open(poll) => {
          <GarmentFacts garment={@sample.garment} weeks={@weeks}>
            <span class="badge primary">{translate("Voting is open")}</span>
            <small class="muted">{ballot.turnout(poll)}</small>
          </GarmentFacts>
          <BallotCard sample={@sample} poll={poll}/>
          if @me.is_buyer {
            <ClosingCard
              sample_id={id}
              poll={poll}
              is_in_collection={@found.collection is not none}
            />
          }
        }
        :closed(review) => {
          <GarmentFacts garment={@sample.garment} weeks={@weeks}>
            <OutcomeBadge outcome={review.standing.outcome} target={@sample.garment.target}/>
            if @me.is_buyer and @links.next is none { <TryAgainButton sample_id={id}/> }
          </GarmentFacts>
          <VerdictCard verdict={review.verdict}/>
          <OutcomeCard review={review} target={@sample.garment.target} is_buyer={@me.is_buyer}/>
        }
      }
    </div>
  </div>
  if @found.stage is :closed(review) { <Voters votes={review.verdict.votes}/> }
}
