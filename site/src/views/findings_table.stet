// Every finding that isn't hidden, to sort, search, or send to the typesetter.
import csv
import fields
import icons { Icon }
import extra/data_table
import widgets/dialog
import ./wording { fault_text, request_text }
import ../rules/findings { kind_of }
import ../state/desk
import ../state/review
import ../state/revise

// `index` is the finding's position among the desk's, and `rank` is its paragraph's in the list.
// The Page column shows `printed` and sorts by `page`, which is the file's.
data Row {
  index: Int,
  page: Int,
  printed: Text,
  line: Int,
  kind: Text,
  fault: Text,
  text: Text,
  rank: Int,
  ticked: Text,
  verdict: Text,
  request: Text,
  note: Text,
  file_page: Int,
}

Row is fields.Fields

pub view FindingsTable(on.close) {
  live rows = list_rows()
  live columns = [
    data_table.column("page", "Page", width: 80, numeric: true, also_shows: ["printed"]),
    data_table.column("line", "Line", width: 80, numeric: true),
    data_table.column("kind", "Kind", filter: true, hidden: true),
    data_table.column("fault", "Fault", width: 170),
    data_table.column("text", "Text", sortable: false, width: 260),
    data_table.column("rank", "Rank", width: 80, numeric: true),
    data_table.column("ticked", "Ticked off", filter: true, width: 140),
    data_table.column("verdict", "Verdict", filter: true, width: 110),
    data_table.column("request", "Request", filter: true, width: 130),
    data_table.column("note", "Note", sortable: false, width: 140),
    data_table.column("file_page", "File page", width: 110, numeric: true),
  ]
  live table = data_table.table(@rows, row => "{row.index}", @columns, is_paged: false)

  fn go_to(row: Row) {
    review.examine(desk.findings[row.index])
    on.close()
  }

  <dialog.Dialog class="all" aria-label="All findings" on.close={on.close()}>
    <h2>"All findings"</h2>
    <data_table.Toolbar table={@table}/>
    <data_table.Table
      table={@table}
      label="Findings"
      empty="There are no findings."
      style.height="55dvh"
    >
      view cell(row, field) {
        if field == "page" {
          {row.printed}
        } else if field == "text" {
          <button class="link" on.click={go_to(row)}>{row.text}</button>
        } else if field == "note" and not row.note.is_empty() {
          <span class="note">{row.note}</span>
        } else {
          "{@table.cell_text(row, field)}"
        }
      }
    </data_table.Table>
    <footer>
      <button on.click={on.close()}>"Close"</button>
      <button class="primary" on.click={download(@table.matching_rows())}>
        <Icon name={icons.download}/>"Download these as CSV"
      </button>
    </footer>
  </dialog.Dialog>
}

fn list_rows() -> List<Row> {
  var standings = Map<Int, (Int, Bool)>()
  for index, entry in review.entries {
    standings[entry.paragraph] = (index + 1, review.is_ticked(entry.paragraph))
  }

  List.filled_by(desk.findings.size, index => {
    finding = desk.findings[index]
    (rank, is_ticked) =
      standings.get(finding.paragraph) else panic("every finding's paragraph is ranked")
    request = review.request_for(finding.paragraph)
    Row {
      index,
      page: finding.place.page,
      printed: desk.page_names.number_of(finding.place.page),
      line: finding.place.line,
      kind: kind_of(finding.fault).label,
      fault: fault_text(finding.fault),
      text: desk.book.lines[finding.at].text(),
      rank,
      ticked: if is_ticked { "Yes" } else { "No" },
      verdict: revise.verdict_on(finding.paragraph)?.label else "",
      request: request.map(it => request_text(it)) else "",
      note: request?.note else "",
      file_page: finding.place.page,
    }
  })
}

fn download(rows: [Row]) {
  var sheet = csv.Writer.for_people(',')
  sheet.write_row([
    "Page", "Line", "Fault", "Text", "Rank", "Ticked off", "Verdict", "Request", "Note",
    "File page",
  ])
  for row in rows {
    sheet.write_row([
      row.printed,
      "{row.line}",
      row.fault,
      row.text,
      "{row.rank}",
      row.ticked,
      row.verdict,
      row.request,
      row.note,
      "{row.file_page}",
    ])
  }

  // Excel needs the mark at the start to read curly quotes.
  Files.download(
    Files.from_bytes("{desk.title} findings.csv", "text/csv", "\u{feff}{sheet.take_text()}")
  )
}
