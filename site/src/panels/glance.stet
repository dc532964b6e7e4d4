// A line from each of the sidebar's topics, for when the sidebar isn't beside the picture.
import icons { Icon }
import ../rules/cause { Cause }
import ../selection { Topic }
import ./forecast
import ./sidebar
import ./wording

pub view Glance() {
  <div class="glance">
    <Line topic={:note} text={summary(selection.traced_cause)} label="More about the note"/>
    <Line topic={:noon} text={forecast.headline} label="More about noon"/>
  </div>
}

view Line(topic: Topic, text: Str, label: Str) {
  <p>{text}</p>
  <button class="ghost small" aria-label={label} on.click={sidebar.visit(topic)}>
    "More"<Icon name={icons.arrow_down}/>
  </button>
}

fn summary(traced: Cause?) -> Text {
  found = traced else return "Touch a note to see its cause"
  source = wording.source(found.chief_source()).lower_ascii()
  "{found.note.jar.title}'s note, from {source}"
}
