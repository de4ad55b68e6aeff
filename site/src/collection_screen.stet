// A collection that has been put to the vote.
import messages { translate }
import ../../src/account
import ../../src/collections
import ./closing { CollectionClosingCard }
import ./collection_words
import ./decisions { DecisionForm }
import ./layout { Shell }
import ./ranking_table { RankingTable }
import ./sample_cards { OpenCards, Progress }

view CollectionScreen(id: Text) at "/collections/{id}" in Shell {
  live me = await Server.account.me()
  live found = await Server.collections.get(id)
  live terms = @found.collection.terms.value

  <title>{@terms.name}</title>
  <header>
    <hgroup>
      <h1 class="as-typed">{@terms.name}</h1>
      <p id="terms">{collection_words.terms(@terms)}</p>
    </hgroup>
    if @found.stage is :open(_) {
      <span class="badge primary">{translate("Voting is open")}</span>
    }
  </header>
  match @found.stage {
    :open(items) => {
      if @me.is_buyer { <CollectionClosingCard id={id}/> }
      <Progress items={items}/>
      <OpenCards items={items}/>
    }
    :closed(ranked) => {
      <p class="muted">
        {translate(
          "Samples rank by yes weight minus no weight, and then by the plain count. A pick is only advice."
        )}
      </p>
      if @me.is_buyer {
        <DecisionForm id={id} ranked={ranked} weeks={@terms.weeks}/>
      } else {
        <RankingTable ranked={ranked} weeks={@terms.weeks}/>
      }
    }
  }
}
