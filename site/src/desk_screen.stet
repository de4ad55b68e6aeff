// The head buyer's desk, which lists the samples that are waiting for them.
import icons { Icon }
import messages { translate }
import widgets/relative_time { RelativeTime }
import ../../share/collection { Terms }
import ../../src/archive { Summary }
import ../../src/collections { ShownCollection }
import ../../src/drafts
import ../../src/plans { ShownPlan }
import ../../src/samples { ShownSample }
import ./ballot
import ./collection_words
import ./garment_words
import ./grouping { collections_of, plan_of }
import ./layout { Shell }
import ./photo_picker { StrandedPhotos }
import ./picture { Picture }
import ./verdict { BothTallies }

// "Closed" is also the heading of a column of dates, which is another word in Turkish.
table Say | text: Literal? {
  closed  | `Closed`
}

Say is translated

view DeskScreen() at "/desk" in Shell {
  live all_drafts = await Server.drafts.list()
  live all_plans = await Server.plans.list()
  live open = await Server.samples.list_open()
  live unfinished = await Server.archive.unfinished()
  live closed = await Server.collections.list_closed()
  live waiting = @closed.filter(shown => @unfinished.any(it => it.collection_id == shown.id))

  <title>{translate("Buyer's desk")}</title>
  <header>
    <hgroup>
      <h1>{translate("Buyer's desk")}</h1>
      <p>{translate("Everything that's waiting for you, from the first draft to the sales.")}</p>
    </hgroup>
    <div class="row">
      <a class="button" href="/desk/new-collection">{translate("New collection")}</a>
      <a class="button primary" href="/desk/new">
        <Icon name={icons.plus}/>{translate("New sample")}
      </a>
    </div>
  </header>
  <StrandedPhotos all_drafts={@all_drafts}/>
  <div class="trays">
    <CollectionTray planned={@all_plans} open={collections_of(@open)} closed={@waiting.reversed()}/>
    <Tray
      id="drafts"
      title={translate("Drafts")}
      size={@all_drafts.size}
      empty={translate("No drafts.")}
    >
      for draft in @all_drafts {
        <DeskRow
          sample={draft}
          href="/desk/drafts/{draft.id}"
          collection={plan_of(draft.id, @all_plans)?.plan.terms.value.name}
        />
      }
    </Tray>
    <Tray
      id="voting"
      title={translate("Open votes")}
      size={@open.size}
      empty={translate("No vote is open.")}
    >
      for item in @open key item.sample.id {
        <DeskRow
          sample={item.sample}
          href="/samples/{item.sample.id}"
          collection={item.collection?.terms.value.name}
        >
          <p class="turnout">
            <span class="badge">{ballot.turnout(item.poll)}</span>
            <span class="muted">
              "{translate("Opened")} " <RelativeTime at={item.opened_at} is_past={true}/>
            </span>
          </p>
        </DeskRow>
      }
    </Tray>
    <ClosedTray
      id="undecided"
      title={translate("To make, or not")}
      summaries={@unfinished.filter(it => it.outcome is :undecided)}
      empty={translate("Nothing to decide.")}
    />
    <ClosedTray
      id="in-production"
      title={translate("Waiting for sales")}
      summaries={@unfinished.filter(it => it.outcome is :in_production)}
      empty={translate("Nothing is in production.")}
    />
  </div>
}

view Tray(title: Str, size: Int, empty: Str, children: view(), ...section) {
  <section ...>
    <h2>{title} <span class="muted">" {size}"</span></h2>
    if size == 0 { <p class="muted">{empty}</p> } else { <ul class="list">children()</ul> }
  </section>
}

view CollectionTray(
  planned: List<ShownPlan>,
  open: List<ShownCollection>,
  closed: List<ShownCollection>,
) {
  live size = planned.size + open.size + closed.size

  if @size > 0 {
    <Tray id="collections" title={translate("Collections")} size={@size} empty="">
      for shown in planned {
        <CollectionRow terms={shown.plan.terms.value} href="/desk/collections/{shown.id}">
          <span class="badge">{translate("In preparation")}</span>
        </CollectionRow>
      }
      for shown in open {
        <CollectionRow terms={shown.terms.value} href="/collections/{shown.id}">
          <span class="badge primary">{translate("Voting is open")}</span>
        </CollectionRow>
      }
      for shown in closed {
        <CollectionRow terms={shown.terms.value} href="/collections/{shown.id}">
          <span class="badge">{say(:closed)}</span>
        </CollectionRow>
      }
    </Tray>
  }
}

view CollectionRow(terms: Terms, href: Href, children: view()) {
  <li>
    <div>
      <a href={href}>{terms.name}</a>
      <small>{collection_words.terms(terms)}</small>
    </div>
    children()
  </li>
}

view ClosedTray(id: HtmlName, title: Str, summaries: List<Summary>, empty: Str) {
  <Tray id={id} title={title} size={summaries.size} empty={empty}>
    for summary in summaries key summary.sample.id {
      <DeskRow sample={summary.sample} href="/samples/{summary.sample.id}">
        <BothTallies weighted={summary.weighted} plain={summary.plain}/>
      </DeskRow>
    }
  </Tray>
}

view DeskRow(sample: ShownSample, href: Href, collection: Text? = none, children: view()) {
  <li>
    <Picture sample={sample}/>
    <div>
      <a href={href}>{sample.garment.name}</a>
      <small>{garment_words.summary(sample.garment)}</small>
      if collection is some(name) { <small>{collection_words.part_of(name)}</small> }
    </div>
    children()
  </li>
}
