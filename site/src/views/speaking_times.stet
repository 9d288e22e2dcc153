// A table of how long each person spoke.
import fields
import extra/data_table
import ../rules/tally { Tally, share }
import ../words { detail_of, minutes_and_seconds }

data Row is fields.Fields { person: Text, seconds: Int, percent: Int, turns: Int, detail: Text }

pub view SpeakingTimes(tallies: List<Tally>) {
  live total = tallies.sum(tally => tally.seconds)
  live longest = tallies.map(tally => tally.seconds).max() else 0
  live rows = tallies.map(tally => Row {
    person: tally.person,
    seconds: tally.seconds,
    percent: share(tally.seconds, @total),
    turns: tally.kinds.size,
    detail: detail_of(tally),
  })

  live columns = [
    data_table.column("person", "Name"),
    data_table.column("seconds", "Time"),
    data_table.column("percent", "Share", cell_class: "card-top"),
    data_table.column("turns", "Turns", cell_class: "wrap"),
  ]

  // One page holds everyone, so that the whole report can be read or printed at once.
  var query = data_table.Query { page_size: tallies.size }
  live table = data_table.table(
    @rows,
    row => row.person,
    @columns,
    @query,
    default_sort: "-seconds",
    on.query: @query = value,
  )

  <data_table.Table table={@table} label="Speaking time" class="on-panel">
    view cell(row, field) {
      match field {
        "person" => <b>{row.person}</b>
        "seconds" => <Length seconds={row.seconds} longest={@longest}/>
        "percent" => <span class="percent">"{row.percent}%"</span>
        else => <span class="detail muted">{row.detail}</span>
      }
    }
  </data_table.Table>
}

view Length(seconds: Int, longest: Int) {
  <span class="spoken-for">
    <span class="track"><i style.width="{share(seconds, longest)}%"></i></span>
    <span class="figure">{minutes_and_seconds(seconds)}</span>
  </span>
}
