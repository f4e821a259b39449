// The keyboard's shortcuts.
import browser
import widgets/shortcuts { Command }
import ./desk
import ./rules/address { Heading }
import ./views/panel
import ./visit
import ./wayfinding

pub type Request =
  | walk(Heading)
  | next
  | zoom(by: Int)
  | see_room
  | see_favorite
  | skip
  | undo
  | redo

// The leaflet shows these.
pub const listed: List<Command<Request>> = [
  Command { id: Request.walk(:left), label: "Go left", keys: "left" },
  Command { id: Request.walk(:right), label: "Go right", keys: "right" },
  Command { id: Request.walk(:up), label: "Go up", keys: "up" },
  Command { id: Request.walk(:down), label: "Go down", keys: "down" },
  Command { id: Request.next, label: "Walk the next line of the directions", keys: "n" },
  Command { id: Request.zoom(-1), label: "Zoom in", keys: "plus" },
  Command { id: Request.zoom(1), label: "Zoom out", keys: "-" },
  Command { id: Request.see_room, label: "Go back to your room", keys: "0" },
  Command { id: Request.see_favorite, label: "See the guide's pick", keys: "g" },
  Command { id: Request.skip, label: "Skip a flight", keys: "escape" },
  Command { id: Request.undo, label: "Undo at the desk", keys: "mod+z" },
  Command { id: Request.redo, label: "Redo at the desk", keys: "mod+shift+z" },
]

// On many keyboards + takes Shift, which makes it another shortcut.
pub const commands: List<Command<Request>> =
  listed + [Command { id: Request.zoom(-1), label: "Zoom in", keys: "shift+plus" }]

pub fn run(request: Request) {
  match request {
    :walk(heading) => visit.walk(heading)
    :next => wayfinding.walk_first_leg()
    :zoom(by) => visit.zoom_to(visit.levels.aimed + by)
    :see_room => visit.return_to_room()
    :see_favorite => visit.see_favorite()
    :skip => visit.skip_move()
    :undo => at_desk(() => desk.undo_change())
    :redo => at_desk(() => desk.redo_change())
  }
}

// The tabs and the slider take the arrow keys while they have the focus, so a pointer doesn't leave
// it there. Dropping it scrolls nothing, and the Tab key still goes on from the same place.
pub fn free_arrow_keys() {
  focused = document.active_element else return
  if focused.matches("[role=tab], [type=range]") { focused.blur() }
}

// The drawing isn't changed out of sight.
fn at_desk(change: fn()) {
  panel.show_pad()
  change()
}
