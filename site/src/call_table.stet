// Each of a person's calls, with what it did to their weight.
import fields
import locale
import messages { translate }
import extra/data_table { column }
import ../../share/weights
import ../../src/history { Call }
import ./outcome_words { JudgmentMark }
import ./picture { SampleLink }
import ./verdict { Side }

data Row { call: Call, weight_after: Int }

Row is fields.Fields

pub view CallTable(my_calls: List<Call>) {
  live columns = [
    column("call.sample.garment.name", translate("Sample"), sortable: false),
    column("call.at", translate("Date"), sortable: false),
    column("call.choice", translate("Your vote"), sortable: false),
    column("call.counted_as", translate("Counted as"), sortable: false),
    column("call.sample.garment.target", translate("Target"), sortable: false),
    column("outcome", translate("Outcome"), has_data: false),
    column("call.judgment", translate("Result"), sortable: false),
    column("weight_after", translate("Weight after"), sortable: false),
  ]
  live table = data_table.table(newest_first(my_calls), row => row.call.sample.id, @columns)

  <data_table.Table
    table={@table}
    label={translate("Your calls")}
    empty={translate("Your votes will be listed here as they close.")}
  >
    view cell(row, field) {
      match field {
        "call.sample.garment.name" => <SampleLink sample={row.call.sample}/>
        "call.at" => "{locale.moment_date(row.call.at)}"
        "call.choice" => <Side side={row.call.choice}/>
        "call.sample.garment.target" => "{locale.number(row.call.sample.garment.target)}"
        "outcome" => "{outcome_words.describe(row.call.outcome)}"
        "call.judgment" => <JudgmentMark judgment={row.call.judgment}/>
        else => "{@table.cell_text(row, field)}"
      }
    }
  </data_table.Table>
  <data_table.Footer table={@table}/>
}

fn newest_first(my_calls: [Call]) -> List<Row> {
  running = weights.running(my_calls.map(call => call.judgment))
  List
    .filled_by(my_calls.size, i => Row { call: my_calls[i], weight_after: running[i + 1] })
    .reversed()
}
