// Samples as cards on a rail, and how many of the open ones the reader has voted on.
import messages
import ../../src/samples { OpenSample, ShownSample }
import ./ballot { ChoiceButtons }
import ./garment_words
import ./picture { Picture }

table Say                        | text: Literal? {
  progress(voted: Int, all: Int) | `You've voted on {voted, number} of {all, number}`
}

Say is translated

pub view CardTop(sample: ShownSample, href: Href) {
  <a href={href} aria-label={sample.garment.name}>
    <Picture sample={sample}/>
    <h3>{sample.garment.name}</h3>
  </a>
}

pub view OpenCards(items: List<OpenSample>, ...ul) {
  <ul class="rail" ...>
    for item in items key item.sample.id { <OpenCard item={item}/> }
  </ul>
}

view OpenCard(item: OpenSample) {
  live garment = item.sample.garment

  <li>
    <CardTop sample={item.sample} href="/samples/{item.sample.id}"/>
    <p class="muted">
      if item.collection is some(collection) {
        "{garment_words.price(@garment)} · "
        <span>{garment_words.pieces(@garment.target, collection.terms.value.weeks)}</span>
      } else {
        {garment_words.price_and_target(@garment)}
      }
    </p>
    <ChoiceButtons sample={item.sample} chosen={item.poll.my_vote?.choice}/>
    <small class="muted">{ballot.turnout(item.poll)}</small>
  </li>
}

pub view Progress(items: List<OpenSample>) {
  <p class="progress">
    {say(:progress(items.count(it => it.poll.my_vote is not none), items.size))}
  </p>
}
