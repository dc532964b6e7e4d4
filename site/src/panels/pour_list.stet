// Today's pours, by time and then in the ledger's order.
import extra/data_table { column }
import ../piece
import ../rules/hours
import ../rules/pours { Pour }
import ./wording

fn button_id(pour: Pour) -> HtmlName { "take-back-{pour.minute}-{pour.jar.name}" }

pub view PourList() {
  live columns = [
    column("minute", "Time", sortable: false),
    column("jar", "Jar", sortable: false),
    column("amount", "Amount", sortable: false),
    data_table.actions_column("Take back", width: 104),
  ]
  live table =
    data_table.table(piece.todays_pours, pour => "{pour.minute} {pour.jar.name}", @columns)

  fn take_back(pour: Pour) {
    line = piece.todays_pours.find(pour) else return
    if not piece.take_back(pour) { return }
    next = piece.todays_pours.get(line) else piece.todays_pours.last() else {
      Window.focus("hear-noon")
      return
    }

    Window.focus(button_id(next))
  }

  <section class="pour-list stack">
    <h2>"Today's pours"</h2>
    <data_table.Table table={@table} label="Today's pours" cards={false} class="pours">
      view cell(pour, field) {
        match field {
          "minute" => "{hours.clock(pour.minute * 60)}"
          "jar" => "{pour.jar.title}"
          "amount" => "{wording.change(pour.amount)}"
          else => <button
            id={button_id(pour)}
            class="small"
            aria-label="Take back the {pour.jar.title}'s pour of {hours.clock(pour.minute * 60)}"
            on.click={take_back(pour)}
          >
            "Take back"
          </button>
        }
      }
    </data_table.Table>
    if @table.page_count > 1 { <data_table.Footer table={@table} label="Pages of pours"/> }
  </section>
}
