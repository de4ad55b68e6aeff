// Every verdict so far, and whether weighing the votes has paid off.
import fields
import locale
import messages { translate }
import extra/data_table { DataTable, column }
import ../../share/votes { Tally }
import ../../share/weights { Score, judge }
import ../../src/archive { Summary }
import ../../src/collections { ShownCollection }
import ./collection_words
import ./garment_words { kind_name }
import ./layout { Shell }
import ./outcome_words { OutcomeBadge }
import ./picture { SampleLink }
import ./verdict { TallyLine, side_name }

table Say                      | text: Literal? {
  out_of(right: Int, all: Int) | `{right, number} of {all, number}`
}

Say is translated

view VerdictsScreen() at "/verdicts" in Shell {
  live all = await Server.archive.list()
  live closed = await Server.collections.list_closed()

  <title>{translate("Verdicts")}</title>
  <header>
    <hgroup>
      <h1>{translate("Verdicts")}</h1>
      <p>
        {translate(
          "What the team said, and how it turned out. Each pair of figures is yes first, then no."
        )}
      </p>
    </hgroup>
  </header>
  <dl class="stats">
    <div>
      <dt>{translate("Weighted verdict proved right")}</dt>
      <dd>{record(@all, it => it.weighted)}</dd>
    </div>
    <div>
      <dt>{translate("Plain count proved right")}</dt><dd>{record(@all, it => it.plain)}</dd>
    </div>
    <div>
      <dt>{translate("Weights changed the answer")}</dt>
      <dd>
        {say(:out_of(@all.count(it => it.weighted.winner() != it.plain.winner()), @all.size))}
      </dd>
    </div>
  </dl>
  if not @closed.is_empty() {
    <CollectionLinks closed={@closed}/>
    <h2>{translate("Samples")}</h2>
  }
  <VerdictTable summaries={@all}/>
}

view CollectionLinks(closed: List<ShownCollection>) {
  <section id="rankings">
    <h2>{translate("Collections")}</h2>
    <ul>
      for shown in closed {
        <li>
          <a class="as-typed" href="/collections/{shown.id}">{shown.terms.value.name}</a>
          <small class="muted">
            {collection_words.places(shown.terms.value.places)}
            if shown.closed_at is some(moment) { " · {locale.moment_date(moment)}" }
          </small>
        </li>
      }
    </ul>
  </section>
}

// How often one way of counting was right, among the samples whose sales can tell. A tie made no
// call, so it's left out.
fn record(summaries: [Summary], tally_of: fn(Summary) -> Tally) -> Text {
  score = Score.of(summaries.filter_map(it => {
    judge(try tally_of(it).winner(), it.sample.garment.target, it.outcome)
  }))

  say(:out_of(score.right, score.right + score.wrong))
}

// The table sorts, searches and filters by these, so they're in the reader's language.
data Row {
  summary: Summary,
  name: Text,
  kind: Text,
  weighted: Text,
  plain: Text,
  sold: Int?,
  status: Text,
}

Row is fields.Fields

fn Row.new(summary: Summary) -> Row {
  garment = summary.sample.garment
  Row {
    summary,
    name: garment.name,
    kind: kind_name(garment.kind),
    weighted: side_name(summary.weighted.winner()),
    plain: side_name(summary.plain.winner()),
    sold: if summary.outcome is :sold(sales) { Int(sales.sold) } else { none },
    status: outcome_words.status(summary.outcome, garment.target),
  }
}

view VerdictTable(summaries: List<Summary>) {
  live columns = [
    column("name", translate("Sample")),
    column("kind", translate("Kind"), filter: true, cell_class: "wide-only"),
    column("summary.closed_at", translate("Closed")),
    column("weighted", translate("Weighted verdict"), filter: true),
    column("plain", translate("Plain count")),
    column("summary.sample.garment.target", translate("Target")),
    column("sold", translate("Sold")),
    column("status", translate("Outcome"), filter: true),
  ]
  live table =
    data_table.table(summaries.map(it => Row(it)), row => row.summary.sample.id, @columns)

  <DataTable
    table={@table}
    label={translate("Verdicts")}
    empty={translate("No vote has closed yet.")}
  >
    view cell(row, field) {
      summary = row.summary
      match field {
        "name" => <SampleLink sample={summary.sample}/>
        "summary.closed_at" => "{locale.moment_date(summary.closed_at)}"
        "weighted" => <TallyLine tally={summary.weighted}/>
        "plain" => <TallyLine tally={summary.plain}/>
        "summary.sample.garment.target" => "{locale.number(summary.sample.garment.target)}"
        "sold" => "{row.sold.map(count => locale.number(count)) else ""}"
        "status" => <OutcomeBadge outcome={summary.outcome} target={summary.sample.garment.target}/>
        else => "{@table.cell_text(row, field)}"
      }
    }
  </DataTable>
}
