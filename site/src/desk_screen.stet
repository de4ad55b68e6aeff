// The head buyer's desk, which lists the samples that are waiting for them.
import icons { Icon }
import messages { translate }
import ../../src/drafts
import ./garment_words
import ./layout { Shell }
import ./picture { Picture }

view DeskScreen() at "/desk" in Shell {
  live all_drafts = await Server.drafts.list()

  <title>{translate("Buyer's desk")}</title>
  <header>
    <hgroup>
      <h1>{translate("Buyer's desk")}</h1>
      <p>{translate("Everything that's waiting for you, from the first draft to the sales.")}</p>
    </hgroup>
    <a class="button primary" href="/desk/new">
      <Icon name={icons.plus}/>{translate("New sample")}
    </a>
  </header>
  <section id="drafts">
    <h2>{translate("Drafts")}</h2>
    if @all_drafts.is_empty() { <p class="muted">{translate("No drafts.")}</p> }
    <ul class="list">
      for draft in @all_drafts {
        <li>
          <Picture garment={draft.garment}/>
          <div>
            <a href="/desk/drafts/{draft.id}">{draft.garment.name}</a>
            <small>{garment_words.summary(draft.garment)}</small>
          </div>
        </li>
      }
    </ul>
  </section>
}
