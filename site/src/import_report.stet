// The parts of an import's preview.
import extra/data_table { DataTable, column }
import ../../share/direction { isolated }
import ../../src/import_preview { Flagged, Preview }
import ../../src/stock_list { Skipped }

pub view Counts(preview: Preview) {
  <dl class="stats">
    <Count label="New books" count={preview.new_books}/>
    <Count label="New series" count={preview.new_series}/>
    <Count label="Books that gain something" count={preview.gaining_books}/>
    <Count label="Skipped rows" count={preview.skipped.size}/>
    <Count label="Possible duplicates" count={preview.flagged.size}/>
  </dl>
}

view Count(label: Str, count: Int) {
  <div><dt>{label}</dt><dd>{count.with_commas()}</dd></div>
}

pub view SkippedRows(rows: List<Skipped>) {
  live columns = [column("row_number", "Row"), column("title", "Title"), column("reason", "Reason")]
  live table =
    data_table.table(rows, row => "{row.row_number}", @columns, default_sort: "row_number")

  <section class="stack skipped">
    <hgroup>
      <h2>"Skipped rows"</h2>
      <p>"These change nothing. You can correct them, and import the file again."</p>
    </hgroup>
    <DataTable table={@table} label="Skipped rows">
      view cell(row, field) {
        if field == "title" { "{isolated(row.title)}" } else { "{@table.cell_text(row, field)}" }
      }
    </DataTable>
  </section>
}

pub view FlaggedRows(rows: List<Flagged>) {
  live columns = [
    column("row_number", "Row"),
    column("title", "Title"),
    column("author", "Author"),
    column("other_authors", "Other authors"),
  ]
  live table =
    data_table.table(rows, row => "{row.row_number}", @columns, default_sort: "row_number")

  <section class="stack flagged">
    <hgroup>
      <h2>"Possible duplicates"</h2>
      <p>
        "The catalog or this file has these titles under another author. "
        "They're still imported, as new books."
      </p>
    </hgroup>
    <DataTable table={@table} label="Possible duplicates">
      view cell(row, field) {
        match field {
          "title" => "{isolated(row.title)}"
          "author" => "{isolated(row.author)}"
          else => "{@table.cell_text(row, field)}"
        }
      }
    </DataTable>
  </section>
}
