// The ledger, which shows where all the water and the warmth have gone.
import extra/data_table { column }
import ../piece
import ../playback
import ../rules/hours
import ../rules/ledger { Ledger, Line }
import ./wording { decimal }

pub view Accounts() {
  <section class="accounts">
    <h2>"The same water, counted up to the start of {hours.clock(playback.whole_minute)}"</h2>
    <Sums book={piece.accounts}/>
    <Lines/>
  </section>
}

view Sums(book: Ledger) {
  live totals = book.totals
  live added = if @totals.added < 0 {
    "({millilitres(@totals.added)})"
  } else {
    millilitres(@totals.added)
  }

  <div class="sums">
    <div>
      <h3>"Pitch: the water that's left"</h3>
      <p>
        "{@totals.filled.with_commas()} ml filled + {@added} added − {@totals.sweated.with_commas()} ml sweated = {@totals.left.with_commas()} ml"
      </p>
    </div>
    <div>
      <h3>"Rhythm: the water that's gone"</h3>
      <p>
        "{@totals.notes.with_noun("note", "notes")} × 5 ml + {@totals.unsung} ml unsung = {@totals.sweated.with_commas()} ml"
      </p>
    </div>
    <div>
      <h3>"Cooling: the warmth it took"</h3>
      <p>
        "{@totals.sweated.with_commas()} ml × {kilojoules(ledger.joules_per_gram)} = {kilojoules(@totals.heat)}, or {decimal(book.cooled, 1)} °C"
      </p>
    </div>
    <div>
      <h3>"The room"</h3>
      <p>
        "{decimal(ledger.dawn_temperature, 1)} at dawn + {decimal(book.warmed, 1)} let in − {decimal(book.cooled, 1)} = {decimal(book.temperature, 1)} °C"
      </p>
    </div>
  </div>
}

view Lines() {
  live columns = [
    column("jar", "Jar"),
    column("filled", "Filled"),
    column("added", "Added"),
    column("sweated", "Sweated"),
    column("left", "Left"),
    column("hollow", "Hollow"),
    column("pitch", "Pitch"),
    column("notes", "Notes"),
    column("heat", "Warmth taken"),
  ]
  live table = data_table.table(piece.accounts.lines, line => line.jar.name, @columns)

  <data_table.Table table={@table} label="Each jar's water" cards={false} class="lines pin-first">
    view cell(line, field) { {figure(line, field)} }
  </data_table.Table>
}

fn figure(line: Line, field: Str) -> Text {
  match field {
    "jar" => line.jar.title
    "filled" => "{line.filled.with_commas()} ml"
    "added" => millilitres(line.added)
    "sweated" => "{line.sweated.with_commas()} ml"
    "left" => "{line.left.with_commas()} ml"
    "hollow" => "{line.hollow.with_commas()} ml"
    "pitch" => "{line.pitch.to_fixed(1)} Hz"
    "notes" => "{line.notes}"
    else => kilojoules(line.heat)
  }
}

fn millilitres(amount: Int) -> Text {
  sign = if amount < 0 { "−" } else { "" }
  "{sign}{amount.abs().with_commas()} ml"
}

fn kilojoules(joules: Int) -> Text { "{decimal(joules / 100, 1)} kJ" }
