// The first screen, which has the samples that are open for votes.
import messages { translate }
import ../../src/samples { ShownSample }
import ./garment_words
import ./layout { Shell }
import ./picture { Picture }

view VoteScreen() at "/" in Shell {
  live open = await Server.samples.list_open()

  <title>{translate("Vote")}</title>
  <header>
    <hgroup>
      <h1>{translate("Will it sell?")}</h1>
      <p>
        {translate(
          "Vote yes if you think a sample will reach its target. Votes stay hidden until the close."
        )}
      </p>
    </hgroup>
  </header>
  if @open.is_empty() {
    <p class="empty">
      {translate("No samples are open. They'll appear here when the head buyer opens a vote.")}
    </p>
  }
  <ul id="open" class="rail">
    for sample in @open { <OpenCard sample={sample}/> }
  </ul>
}

view OpenCard(sample: ShownSample) {
  live garment = sample.garment

  <li>
    <a href="/samples/{sample.id}" aria-label={@garment.name}>
      <Picture garment={@garment}/>
      <h3>{@garment.name}</h3>
    </a>
    <p class="muted">{garment_words.price_and_target(@garment)}</p>
  </li>
}
