// The fillings that will bring tomorrow's noon into tune.
import extra/data_table { column }
import ../piece
import ../rules/jars { Chord }
import ../rules/refills { Refill }
import ./wording

pub view Tomorrow() {
  live fresh = refills.between(piece.today, piece.tomorrow)

  <section class="tomorrow stack">
    <h2>"Tomorrow's fillings"</h2>
    if @fresh.is_empty() {
      <p>
        "Today's will do again. Move a jar, open the door or choose another chord, and fresh ones are worked out."
      </p>
    } else {
      <p>"With the room left as it is tonight, these fresh fillings make noon pure."</p>
    }
    <div class="row">
      <select
        aria-label="Tomorrow's chord"
        value={piece.next_chord}
        on.change={piece.choose_chord(value)}
      >
        for chord in Chord.all {
          <option value={chord.name}>"{chord.title}, {chord.ratio}"</option>
        }
      </select>
      // A double click counts once, since a day can't be gone back to. This button outlasts the
      // first click, so it can refuse the second. Dusk's doesn't, so transport.stet has a shield.
      <button on.click={if event.click_count <= 1 { piece.begin_tomorrow() }}>
        "Begin tomorrow"
      </button>
    </div>
    if not @fresh.is_empty() { <Refills fresh={@fresh}/> }
  </section>
}

view Refills(fresh: List<Refill>) {
  live columns = [
    column("jar", "Jar"),
    column("today", "Today"),
    column("change", "Change"),
    column("tomorrow", "Tomorrow"),
  ]
  live table = data_table.table(fresh, refill => refill.jar.name, @columns)

  <data_table.Table table={@table} label="Fresh fillings" cards={false} class="refills">
    view cell(refill, field) {
      match field {
        "jar" => "{refill.jar.title}"
        "today" => "{wording.millilitres(refill.today)}"
        "change" => "{wording.change(refill.change)}"
        else => "{wording.millilitres(refill.tomorrow)}"
      }
    }
  </data_table.Table>
}
