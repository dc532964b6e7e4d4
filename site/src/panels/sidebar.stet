// The panels beside the room.
import widgets/tabs
import ../piece
import ../selection { Topic }
import ./forecast { Forecast }
import ./gauges { Gauges }
import ./pour_list { PourList }
import ./tomorrow { Tomorrow }
import ./trace { Trace }

// Goes to a topic, which on a phone is below the screen.
pub fn visit(topic: Topic) {
  selection.show(topic)
  Window.focus("sidebar")
  Window.scroll_to("sidebar")
}

pub view Sidebar() {
  <aside id="sidebar" tabindex="-1">
    <Gauges/>
    <tabs.Tabs
      id="topics"
      aria-label="Topics"
      items={Topic.all}
      selected={selection.topic}
      on.select={selection.show(value)}
    >
      view label(topic) { {topic.title} }
    </tabs.Tabs>
    <tabs.Panel id="topics">
      match selection.topic {
        :note => <Trace/>
        :noon => {
          <Forecast/>
          if not piece.todays_pours.is_empty() { <PourList/> }
          <Tomorrow/>
        }
      }
    </tabs.Panel>
  </aside>
}
