// The bakes so far, any of which can be put back on the table.
import fields
import extra/data_table
import widgets/dialog
import ./baking
import ./bench
import ./days { Day }
import ./faults { Aspect }
import ./journal { Entry }
import ./kitchens { Kitchen }

data Row { number: Int, january: Text, august: Text, flat: Text, cottage: Text, days: Text }
Row is fields.Fields

pub view JournalTable() {
  live rows = baking.entries.map(row_for)
  live columns = [data_table.column("number", "Bake")]
    + Kitchen.all.map(kitchen => data_table.column(kitchen.name, kitchen.title))
    + (if baking.is_diary_open { [data_table.column("days", "Days met")] } else { [] })
    + [data_table.column("cards", "Cards", sortable: false, has_data: false)]
  live table = data_table.table(@rows, row => "{row.number}", @columns, default_sort: "-number")

  // While a bake is playing, its marks would give away how it ends.
  if not @rows.is_empty() and not baking.is_playing {
    <section class="journal stack">
      <header class="row">
        <h2>"Len’s bakes"</h2>
        <button type="button" class="ghost small end" on.click={await ask_to_start_again()}>
          "Start again"
        </button>
      </header>
      <data_table.Table table={@table} label="Len’s bakes">
        view cell(row, field) {
          if field == "cards" {
            <button
              type="button"
              class="small"
              aria-label="Lay out bake {row.number} again"
              on.click={lay_out(row.number)}
            >
              "Lay out again"
            </button>
          } else {
            "{@table.cell_text(row, field)}"
          }
        }
      </data_table.Table>
      if @table.page_count > 1 { <data_table.Footer table={@table}/> }
    </section>
  }
}

fn ask_to_start_again() {
  detail = "This forgets every bake, and goes back to Len’s first guess."
  if await dialog.confirm(
    "Start again?",
    detail: detail,
    accept: "Clear the table",
    is_destructive: true,
  ) {
    baking.start_again()
  }
}

fn lay_out(number: Int) {
  entry = baking.entries.first_where(it => it.number == number) else return
  bench.lay_out_again(entry.cards)
}

fn row_for(entry: Entry) -> Row {
  met = Day.all.filter(day => entry.meets(day))
  Row {
    number: entry.number,
    january: summary(entry, :january),
    august: summary(entry, :august),
    flat: summary(entry, :flat),
    cottage: summary(entry, :cottage),
    days: if met.is_empty() { "None" } else { met.map(day => day.title).join(", ") },
  }
}

fn summary(entry: Entry, kitchen: Kitchen) -> Text {
  mark = entry.marks.first_where(it => it.kitchen == kitchen) else return ""
  if mark.is_her_loaf { return "Her loaf" }
  score = "{mark.aspects_right} of {Aspect.all.size}"
  if mark.has_stalled { "{score}, stalled" } else { score }
}
