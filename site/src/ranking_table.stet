// A closed collection's samples, best first.
import fields
import messages { translate }
import extra/data_table { Query, column }
import ../../share/ranking { Pick }
import ../../src/collections { RankedSample }
import ./decisions { DecisionFields, Typed, Unsaved }
import ./garment_words
import ./outcome_words { OutcomeBadge, describe }
import ./picture { SampleLink }
import ./verdict { TallyLine }

data Row { position: Int, ranked: RankedSample }

Row is fields.Fields

// With `has_fields`, it's part of a head buyer's form, and each row can be changed.
pub view RankingTable(
  ranked: List<RankedSample>,
  weeks: Int,
  has_fields: Bool = false,
  unsaved: Map<Text, Unsaved> = Map(),
  on.change: (Text, Typed),
) {
  live for_all: List<data_table.Column> = [
    column("ranked.placing.rank", translate("Rank"), sortable: false),
    column("sample", translate("Sample"), cell_class: "card-top", has_data: false),
    column("pick", translate("Advice"), has_data: false),
    column("weighted", translate("Weighted verdict"), has_data: false),
    column("plain", translate("Plain count"), has_data: false),
    column("ranked.placing.plain_rank", translate("Plain rank"), sortable: false),
    column("target", translate("Target"), cell_class: "wrap", has_data: false),
    column("outcome", translate("Outcome"), has_data: false),
  ]
  live for_buyers = [column("fields", translate("Decision and sales"), has_data: false)]
  live columns = if has_fields { @for_all + @for_buyers } else { @for_all }
  live rows = List.filled_by(ranked.size, i => Row { position: i, ranked: ranked[i] })
  live table = data_table.table(@rows, row => row.ranked.sample.id, @columns, on_one_page)

  <data_table.Table id="ranking" table={@table} label={translate("Ranking")}>
    view cell(row, field) {
      (sample, outcome) = (row.ranked.sample, row.ranked.standing.outcome)
      match field {
        "sample" => <SampleLink sample={sample}/>
        "pick" => <PickBadge pick={row.ranked.placing.pick}/>
        "weighted" => <TallyLine tally={row.ranked.tallies.weighted}/>
        "plain" => <TallyLine tally={row.ranked.tallies.plain}/>
        "target" => "{garment_words.pieces(sample.garment.target, weeks)}"
        "outcome" => {
          <OutcomeBadge outcome={outcome} target={sample.garment.target}/>
          if outcome is :sold(_) { <small>{describe(outcome)}</small> }
        }
        "fields" => <DecisionFields
          position={row.position}
          name={sample.garment.name}
          saved={outcome}
          unsaved={unsaved.get(sample.id)?.typed}
          on.change={on.change((sample.id, value))}
        />
        else => "{@table.cell_text(row, field)}"
      }
    }
  </data_table.Table>
}

// A collection has at most 60 samples.
const on_one_page = Query { page_size: 100 }

view PickBadge(pick: Pick) {
  if pick is :picked { <span class="badge primary">{translate("Picked")}</span> }
  if pick is :tied {
    <span class="badge warning">{translate("Tied for a place")}</span>
  }
}
