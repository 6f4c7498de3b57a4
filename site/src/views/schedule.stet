// The table of prefixes that the letter covers, with its totals.
import extra/data_table { column }
import ../probe
import ../rules/grant { Grant }
import ../rules/schedule { entries, totals }
import ./figures { Figures }

pub view Schedule(grant: Grant) {
  live columns = [
    column("number", "No.", sortable: false, cell_class: "entry-number"),
    column("prefix", "Prefix", sortable: false, cell_class: "entry-prefix"),
    column("span", "First and last address", sortable: false, cell_class: "entry-span"),
    column("amount", "Size", sortable: false, numeric: true, cell_class: "entry-amount"),
    column("terms", "May announce", sortable: false, cell_class: "entry-terms"),
  ]

  live rows = entries(grant)
  live table = data_table.table(@rows, entry => entry.number, @columns, is_paged: false)

  if not @rows.is_empty() {
    <data_table.Table table={@table} label="Prefixes covered" class="schedule" cards={false}>
      // The table would only draw the rows that are in view, but a letter needs them all.
      view body() {
        // A row is known by its prefix, so renumbering it doesn't redraw its other cells.
        for at, entry in @rows key entry.prefix {
          row = @table.row_at(at) else panic("the table has a row for each entry")
          <data_table.TableRow
            table={@table}
            index={at}
            row={row}
            class.cited={probe.cites(entry.number)}
            class.too-small={entry.is_too_small}
            style.--prefix-width="{entry.prefix.size}ch"
          >
            view cell(record, field) { <Figures text={@table.cell_text(record, field)}/> }
          </data_table.TableRow>
        }
      }
    </data_table.Table>
  }

  for total in totals(grant) { <p class="total"><Figures text={total}/></p> }
}
