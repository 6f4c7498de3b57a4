// The table of prefixes that the letter covers, with its totals.
import extra/data_table { column }
import ../probe
import ../rules/grant { Grant }
import ../rules/wording { entries, totals }

pub view Schedule(grant: Grant) {
  live columns = [
    column("number", "No.", sortable: false, cell_class: "entry-number"),
    column("prefix", "Prefix", sortable: false, cell_class: "entry-prefix"),
    column("span", "First and last address", sortable: false, cell_class: "wrap entry-span"),
    column("amount", "Size", sortable: false, numeric: true, cell_class: "wrap entry-amount"),
    column("terms", "May announce", sortable: false, cell_class: "entry-terms"),
  ]

  live rows = entries(grant)
  live table = data_table.table(@rows, entry => entry.number, @columns, is_paged: false)

  if not @rows.is_empty() {
    <data_table.Table table={@table} label="Prefixes covered" class="schedule" cards={false}>
      // The table would only draw the rows that are in view, but a letter needs them all.
      view body() {
        for at in 0..@rows.size {
          row = @table.row_at(at) else continue
          <data_table.TableRow
            table={@table}
            index={at}
            row={row}
            class.cited={probe.cites(row.record.number)}
            class.long={row.record.prefix.size > 24}
            class.too-small={row.record.is_too_small}
          />
        }
      }
    </data_table.Table>
  }

  for total in totals(grant) { <p class="total">{total}</p> }
}
