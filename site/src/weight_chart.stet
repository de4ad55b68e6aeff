// A line that follows a weight from call to call. Its widths are percentages, so that it fits any
// screen and its text stays the same size.
import locale
import messages { translate }
import ../../share/weights { Judgment }

// Any more than this wouldn't fit on a phone.
const most_calls_shown = 30

pub view WeightChart(judgments: List<Judgment>) {
  live skipped = max(0, judgments.size - most_calls_shown)

  // The first point is the weight before the first call that's shown.
  live points = weights.running(judgments)[@skipped..].map(weight => Int(weight))
  live description = locale.list(@points.map(weight => "{weight}"))

  <svg class="chart" role="img" aria-label={@description}>
    for level in [1, 5, 10] {
      <line class="grid" x1="24" x2="100%" y1={height(level)} y2={height(level)}/>
      <text x="16" y={height(level) + 4} text-anchor="end">"{level}"</text>
    }
    for i in 1..@points.size {
      <line
        class="trend"
        x1="{across(i - 1, @points.size)}%"
        y1={height(@points[i - 1])}
        x2="{across(i, @points.size)}%"
        y2={height(@points[i])}
      />
    }
    for i in 1..@points.size {
      <circle
        class={judgments[@skipped + i - 1].name}
        cx="{across(i, @points.size)}%"
        cy={height(@points[i])}
        r="5"
      />
    }
  </svg>
  if @skipped > 0 {
    <small class="muted">{translate("Only your latest calls are drawn.")}</small>
  }
}

fn height(weight: Int) -> Int { 10 + (10 - weight) * 16 }
fn across(index: Int, count: Int) -> F64 { 9.0 + F64(index) * 89.0 / F64(count - 1) }
