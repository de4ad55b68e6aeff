// A closed collection's samples, best first.
import fields
import messages { translate }
import extra/data_table { Query, column }
import ../../share/ranking { Pick }
import ../../src/collections { RankedSample }
import ./garment_words
import ./outcome_words { OutcomeBadge, describe }
import ./picture { SampleLink }
import ./verdict { TallyLine }

data Row { ranked: RankedSample }

Row is fields.Fields

pub view RankingTable(ranked: List<RankedSample>, weeks: Int) {
  live columns = [
    column("ranked.placing.rank", translate("Rank"), sortable: false),
    column("sample", translate("Sample"), cell_class: "card-top", has_data: false),
    column("pick", translate("Advice"), has_data: false),
    column("weighted", translate("Weighted verdict"), has_data: false),
    column("plain", translate("Plain count"), has_data: false),
    column("ranked.placing.plain_rank", translate("Plain rank"), sortable: false),
    column("target", translate("Target"), has_data: false),
    column("outcome", translate("Outcome"), has_data: false),
  ]
  live rows = ranked.map(it => Row { ranked: it })
  live table = data_table.table(@rows, row => row.ranked.sample.id, @columns, on_one_page)

  <data_table.Table id="ranking" table={@table} label={translate("Ranking")}>
    view cell(row, field) {
      (sample, outcome) = (row.ranked.sample, row.ranked.standing.outcome)
      match field {
        "sample" => <SampleLink sample={sample}/>
        "pick" => <PickBadge pick={row.ranked.placing.pick}/>
        "weighted" => <TallyLine tally={row.ranked.tallies.weighted}/>
        "plain" => <TallyLine tally={row.ranked.tallies.plain}/>
        "target" => "{garment_words.pieces(sample.garment.target, weeks)}"
        "outcome" => {
          <OutcomeBadge outcome={outcome} target={sample.garment.target}/>
          if outcome is :sold(_) { <small>{describe(outcome)}</small> }
        }
        else => "{@table.cell_text(row, field)}"
      }
    }
  </data_table.Table>
}

// A collection has at most 60 samples.
pub const on_one_page = Query { page_size: 100 }

view PickBadge(pick: Pick) {
  if pick is :picked { <span class="badge primary">{translate("Picked")}</span> }
  if pick is :tied {
    <span class="badge warning">{translate("Tied for a place")}</span>
  }
}
