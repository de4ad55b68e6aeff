// The first screen, which has the samples that are open for votes, and the latest verdicts.
import icons { Icon }
import messages { translate }
import ../../src/account
import ../../src/archive { Summary }
import ../../src/collections { ShownCollection }
import ../../src/history
import ../../src/samples { OpenSample }
import ./collection_words
import ./grouping { collections_of }
import ./layout { Shell }
import ./sample_cards { CardTop, OpenCards, Progress }
import ./verdict { BothTallies }

table Say             | text: Literal? {
  waiting(count: Int) | `{count, plural, =0 {You've voted on every sample.} one {# sample is waiting for your vote.} other {# samples are waiting for your vote.}}`
}

Say is translated

view VoteScreen() at "/" in Shell {
  live me = await Server.account.me()
  live open = await Server.samples.list_open()
  live latest = await Server.archive.latest()
  live weight = await Server.history.my_weight()
  live waiting = @open.count(it => it.poll.my_vote is none)

  <title>{translate("Vote")}</title>
  <header>
    <hgroup>
      <h1>{translate("Will it sell?")}</h1>
      <p>
        {translate(
          "Vote yes if you think a sample will reach its target. Votes stay hidden until the close."
        )}
      </p>
    </hgroup>
    <a class="my-weight" href="/weight">{translate("Your vote weighs")} <b>"{@weight}"</b></a>
  </header>
  if @open.is_empty() {
    <div class="empty">
      <Icon name={icons.shirt}/>
      <p>
        {translate("No samples are open. They'll appear here when the head buyer opens a vote.")}
      </p>
      if @me.is_buyer {
        <a class="button primary" href="/desk/new">{translate("New sample")}</a>
      }
    </div>
  } else {
    <p class="status" class.warning={@waiting > 0} class.success={@waiting == 0}>
      {say(:waiting(@waiting))}
    </p>
  }
  <OpenCards id="open" items={@open.filter(it => it.collection is none)}/>
  for collection in collections_of(@open) {
    <OpenCollection
      collection={collection}
      items={@open.filter(it => it.collection?.id == collection.id)}
    />
  }
  if not @latest.is_empty() { <LatestVerdicts latest={@latest}/> }
}

view OpenCollection(collection: ShownCollection, items: List<OpenSample>) {
  <section class="collection">
    <header>
      <hgroup>
        <h2 class="as-typed">
          <a href="/collections/{collection.id}">{collection.terms.value.name}</a>
        </h2>
        <p>{collection_words.places(collection.terms.value.places)}</p>
      </hgroup>
      <Progress items={items}/>
    </header>
    <OpenCards items={items}/>
  </section>
}

view LatestVerdicts(latest: List<Summary>) {
  <section id="latest">
    <header>
      <h2>{translate("Latest verdicts")}</h2>
      <a href="/verdicts">{translate("See them all")}</a>
    </header>
    <ul class="rail">
      for summary in latest key summary.sample.id {
        <li>
          <CardTop sample={summary.sample} href="/samples/{summary.sample.id}"/>
          <BothTallies weighted={summary.weighted} plain={summary.plain}/>
        </li>
      }
    </ul>
  </section>
}
