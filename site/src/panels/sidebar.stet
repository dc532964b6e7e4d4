// The panels beside the room.
import widgets/tabs
import ../piece { Topic }
import ./forecast { Forecast }
import ./gauges { Gauges }
import ./tomorrow { Tomorrow }
import ./trace { Trace }

pub view Sidebar() {
  <aside>
    <Gauges/>
    <tabs.Tabs
      id="topics"
      aria-label="Topics"
      items={Topic.all}
      selected={piece.topic}
      on.select={piece.show(value)}
    >
      view label(topic) { {topic.title} }
    </tabs.Tabs>
    <tabs.Panel id="topics">
      match piece.topic {
        :note => <Trace/>
        :noon => {
          <Forecast/>
          <Tomorrow/>
        }
      }
    </tabs.Panel>
  </aside>
}
