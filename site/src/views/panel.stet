// The panel beside the halls.
import widgets/tabs
import ./front_desk { FrontDesk }
import ./label { Label }
import ./route { Route }

pub table Tab | title: Str {
  desk        | "Front desk"
  picture     | "This picture"
  directions  | "Directions"
}

var tab = Tab.desk

pub fn show(chosen: Tab) { @tab = chosen }

pub fn show_pad() {
  show(:desk)
  Window.scroll_into_view("pad")
}

// With the focus there, the arrow keys walk.
pub fn show_halls() {
  Window.scroll_into_view("halls")
  Window.focus("halls")
}

pub view Panel() {
  <aside class="panel">
    <tabs.Tabs
      id="panel"
      aria-label="Panel"
      items={Tab.all}
      selected={@tab}
      on.select={show(value)}
    >
      view label(item) { {item.title} }
    </tabs.Tabs>
    // With a key, each tab opens at its top.
    <tabs.Panel id="panel" class="page" key={@tab}>
      match @tab {
        :desk => <FrontDesk/>
        :picture => <Label/>
        :directions => <Route/>
      }
    </tabs.Panel>
  </aside>
}
