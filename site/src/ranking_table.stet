// The lines on the list, ranked by catches.
import fields
import extra/data_table { Query, column }
import ../../share/limits { largest_maximum }
import ../../src/review { Ranked }
import ./record_parts { LineLink, Strip, VerdictBadge }

// The fields that the table can be sorted by.
data Row { id: Int, rank: Int, text: Text, catches: Int, serious: Int, runs: Int, mistakes: Int }

Row is fields.Fields

pub view RankingTable(id: Text, ranking: List<Ranked>) {
  live rows = ranking.map((Ranked { rank, record }) => Row {
    id: record.id,
    rank,
    text: record.wording.text,
    catches: record.catches,
    serious: record.serious_catches,
    runs: record.runs,
    mistakes: record.mistakes,
  })

  live most_catches = max(1, @rows.first()?.catches else 0)
  live columns = [
    column("text", "Line", cell_class: "wrap"),
    column("catches", "Catches"),
    column("serious", "Serious"),
    column("runs", "Runs"),
    column("mistakes", "Mistakes"),
    column("latest", "Last ten runs", has_data: false),
    column("verdict", "Verdict", has_data: false),
  ]

  // One page holds the longest list that there can be.
  var query = Query { page_size: largest_maximum }
  live table =
    data_table.table(@rows, row => "{row.id}", @columns, @query, on.query: @query = value)

  <data_table.Table
    table={@table}
    label="Lines ranked by catches"
    empty="The list has no lines."
    class="ranking in-pane"
  >
    view cell(row, field) {
      record = ranking.first_where(it => it.record.id == row.id)?.record else return
      match field {
        "text" => <span class="ranked-line">
          <span class="rank">"{row.rank}"</span> <LineLink id={id} record={record}/>
        </span>
        "catches" => <span class="catches">
          <span class="track">
            <span class="bar" style.width="{row.catches * 100 / @most_catches}%"></span>
          </span> <b>"{row.catches}"</b>
        </span>
        "latest" => <Strip id={id} record={record}/>
        "verdict" => <VerdictBadge record={record}/>
        else => "{@table.cell_text(row, field)}"
      }
    }
  </data_table.Table>
}
