// The first screen, which has the samples that are open for votes, and the latest verdicts.
import icons { Icon }
import messages { translate }
import ../../src/account
import ../../src/archive { Summary }
import ../../src/collections { ShownCollection }
import ../../src/history
import ../../src/samples { OpenSample, ShownSample }
import ./ballot { ChoiceButtons }
import ./collection_words
import ./garment_words
import ./layout { Shell }
import ./picture { Picture }
import ./verdict { BothTallies }

table Say                        | text: Literal? {
  waiting(count: Int)            | `{count, plural, =0 {You've voted on every sample.} one {# sample is waiting for your vote.} other {# samples are waiting for your vote.}}`
  progress(voted: Int, all: Int) | `You've voted on {voted, number} of {all, number}`
}

Say is translated

view VoteScreen() at "/" in Shell {
  live me = await Server.account.me()
  live open = await Server.samples.list_open()
  live latest = await Server.archive.latest()
  live weight = await Server.history.my_weight()
  live waiting = @open.count(it => it.poll.my_vote is none)

  <title>{translate("Vote")}</title>
  <header>
    <hgroup>
      <h1>{translate("Will it sell?")}</h1>
      <p>
        {translate(
          "Vote yes if you think a sample will reach its target. Votes stay hidden until the close."
        )}
      </p>
    </hgroup>
    <a class="my-weight" href="/weight">{translate("Your vote weighs")} <b>"{@weight}"</b></a>
  </header>
  if @open.is_empty() {
    <div class="empty">
      <Icon name={icons.shirt}/>
      <p>
        {translate("No samples are open. They'll appear here when the head buyer opens a vote.")}
      </p>
      if @me.is_buyer {
        <a class="button primary" href="/desk/new">{translate("New sample")}</a>
      }
    </div>
  } else {
    <p class="status" class.warning={@waiting > 0} class.success={@waiting == 0}>
      {say(:waiting(@waiting))}
    </p>
  }
  <OpenCards id="open" items={@open.filter(it => it.collection is none)}/>
  for collection in collections_of(@open) {
    <OpenCollection
      collection={collection}
      items={@open.filter(it => it.collection?.id == collection.id)}
    />
  }
  if not @latest.is_empty() { <LatestVerdicts latest={@latest}/> }
}

// Gives each once, in the order that they opened.
pub fn collections_of(open: [OpenSample]) -> List<ShownCollection> {
  Map.of(open.filter_map(it => it.collection), it => (it.id, it)).values()
}

view OpenCollection(collection: ShownCollection, items: List<OpenSample>) {
  <section class="collection">
    <header>
      <hgroup>
        <h2 class="as-typed">
          <a href="/collections/{collection.id}">{collection.terms.value.name}</a>
        </h2>
        <p>{collection_words.places(collection.terms.value.places)}</p>
      </hgroup>
      <Progress items={items}/>
    </header>
    <OpenCards items={items}/>
  </section>
}

pub view Progress(items: List<OpenSample>) {
  <p class="progress">
    {say(:progress(items.count(it => it.poll.my_vote is not none), items.size))}
  </p>
}

view LatestVerdicts(latest: List<Summary>) {
  <section id="latest">
    <header>
      <h2>{translate("Latest verdicts")}</h2>
      <a href="/verdicts">{translate("See them all")}</a>
    </header>
    <ul class="rail">
      for summary in latest key summary.sample.id {
        <li>
          <CardTop sample={summary.sample}/>
          <BothTallies weighted={summary.weighted} plain={summary.plain}/>
        </li>
      }
    </ul>
  </section>
}

view CardTop(sample: ShownSample) {
  <a href="/samples/{sample.id}" aria-label={sample.garment.name}>
    <Picture sample={sample}/>
    <h3>{sample.garment.name}</h3>
  </a>
}

pub view OpenCards(items: List<OpenSample>, ...ul) {
  <ul class="rail" ...>
    for item in items key item.sample.id { <OpenCard item={item}/> }
  </ul>
}

view OpenCard(item: OpenSample) {
  live garment = item.sample.garment

  <li>
    <CardTop sample={item.sample}/>
    <p class="muted">
      if item.collection is some(collection) {
        "{garment_words.price(@garment)} · "
        <span>{garment_words.pieces(@garment.target, collection.terms.value.weeks)}</span>
      } else {
        {garment_words.price_and_target(@garment)}
      }
    </p>
    <ChoiceButtons sample={item.sample} chosen={item.poll.my_vote?.choice}/>
    <small class="muted">{ballot.turnout(item.poll)}</small>
  </li>
}
