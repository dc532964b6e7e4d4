// The ledger, which shows where all the water and the warmth have gone.
import extra/data_table { column }
import ../piece
import ../playback
import ../rules/hours
import ../rules/jars { gram }
import ../rules/ledger { Ledger, Line }
import ../rules/notes { spoonful }
import ./wording { decimal, millilitres }

pub view Accounts() {
  <section class="accounts">
    <h2>"The same water, counted up to the start of {hours.clock(playback.whole_minute)}"</h2>
    <Sums book={piece.accounts}/>
    <Lines/>
  </section>
}

view Sums(book: Ledger) {
  live totals = book.totals
  live added = if @totals.added < 0 {
    "({millilitres(@totals.added)})"
  } else {
    millilitres(@totals.added)
  }

  <div class="sums">
    <div>
      <h3>"Pitch: the water that's left"</h3>
      <p>
        "{millilitres(@totals.filled)} filled + {@added} added − {millilitres(@totals.sweated)} sweated = {millilitres(@totals.left)}"
      </p>
    </div>
    <div>
      <h3>"Rhythm: the water that's gone"</h3>
      <p>
        "{@totals.notes.with_noun("note", "notes")} × {millilitres(spoonful / gram)} + {millilitres(@totals.unsung)} unsung = {millilitres(@totals.sweated)}"
      </p>
    </div>
    <div>
      <h3>"Cooling: the warmth it took"</h3>
      <p>
        "{millilitres(@totals.sweated)} × {kilojoules(ledger.joules_per_gram)} = {kilojoules(@totals.heat)}, or {decimal(book.cooled, 1)} °C"
      </p>
    </div>
    <div>
      <h3>"The room"</h3>
      <p>
        "{decimal(ledger.dawn_temperature, 1)} at dawn + {decimal(book.warmed, 1)} let in − {decimal(book.cooled, 1)} = {decimal(book.temperature, 1)} °C"
      </p>
    </div>
  </div>
}

view Lines() {
  live columns = [
    column("jar", "Jar"),
    column("filled", "Filled"),
    column("added", "Added"),
    column("sweated", "Sweated"),
    column("left", "Left"),
    column("hollow", "Hollow"),
    column("pitch", "Pitch"),
    column("notes", "Notes"),
    column("heat", "Warmth taken"),
  ]
  live table = data_table.table(piece.accounts.lines, line => line.jar.name, @columns)

  <data_table.Table table={@table} label="Each jar's water" cards={false} class="lines pin-first">
    view cell(line, field) { {figure(line, field)} }
  </data_table.Table>
}

fn figure(line: Line, field: Str) -> Text {
  match field {
    "jar" => line.jar.title
    "filled" => millilitres(line.filled)
    "added" => millilitres(line.added)
    "sweated" => millilitres(line.sweated)
    "left" => millilitres(line.left)
    "hollow" => millilitres(line.hollow)
    "pitch" => "{line.pitch.to_fixed(1)} Hz"
    "notes" => "{line.notes}"
    else => kilojoules(line.heat)
  }
}

fn kilojoules(joules: Int) -> Text { "{decimal(joules / 100, 1)} kJ" }
