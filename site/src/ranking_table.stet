// A closed collection's samples, best first. A head buyer's form builds its own table from the same
// rows, columns and cells.
import fields
import messages { translate }
import extra/data_table { Column, Query, column }
import ../../share/ranking { Pick }
import ../../src/collections { RankedSample }
import ./garment_words
import ./outcome_words { OutcomeBadge, describe }
import ./picture { SampleLink }
import ./verdict { TallyLine }

pub data Row { position: Int, ranked: RankedSample }

pub Row is fields.Fields

pub fn rows_of(ranked: [RankedSample]) -> List<Row> {
  List.filled_by(ranked.size, i => Row { position: i, ranked: ranked[i] })
}

pub fn columns() -> List<Column> {
  [
    column("ranked.placing.rank", translate("Rank"), sortable: false),
    column("sample", translate("Sample"), cell_class: "card-top", has_data: false),
    column("pick", translate("Advice"), has_data: false),
    column("weighted", translate("Weighted verdict"), has_data: false),
    column("plain", translate("Plain count"), has_data: false),
    column("ranked.placing.plain_rank", translate("Plain rank"), sortable: false),
    column("target", translate("Target"), cell_class: "wrap", has_data: false),
    column("outcome", translate("Outcome"), has_data: false),
  ]
}

// A collection has at most 60 samples.
pub const on_one_page = Query { page_size: 100 }

pub view RankingTable(ranked: List<RankedSample>, weeks: Int) {
  live table =
    data_table.table(rows_of(ranked), row => row.ranked.sample.id, columns(), on_one_page)

  <data_table.Table id="ranking" table={@table} label={translate("Ranking")}>
    view cell(row, field) {
      <RankingCell ranked={row.ranked} field={field} weeks={weeks}/>
    }
  </data_table.Table>
}

pub view RankingCell(ranked: RankedSample, field: Text, weeks: Int) {
  (sample, outcome) = (ranked.sample, ranked.standing.outcome)

  match field {
    "ranked.placing.rank" => "{ranked.placing.rank}"
    "sample" => <SampleLink sample={sample}/>
    "pick" => <PickBadge pick={ranked.placing.pick}/>
    "weighted" => <TallyLine tally={ranked.tallies.weighted}/>
    "plain" => <TallyLine tally={ranked.tallies.plain}/>
    "ranked.placing.plain_rank" => "{ranked.placing.plain_rank}"
    "target" => "{garment_words.pieces(sample.garment.target, weeks)}"
    "outcome" => {
      <OutcomeBadge outcome={outcome} target={sample.garment.target}/>
      if outcome is :sold(_) { <small>{describe(outcome)}</small> }
    }
    else => {}
  }
}

view PickBadge(pick: Pick) {
  if pick is :picked { <span class="badge primary">{translate("Picked")}</span> }
  if pick is :tied {
    <span class="badge warning">{translate("Tied for a place")}</span>
  }
}
