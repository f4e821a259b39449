// The grid that a visitor draws on.
import ../desk
import ../rules/picture { Picture, side }
import ../rules/sketch { Cell }
import ./print { outline }

pub view Pad() {
  // The keyboard's square, which shows only while the keyboard is in use.
  var cursor = Cell { column: 7, row: 7 }

  // If the pad went away in the middle of a stroke, it never heard the pointer lift.
  task end_leftover_stroke { desk.end_any_stroke() }

  fn press_key(event: KeyEvent) {
    if event.ctrl or event.meta or event.alt { return }
    match event.key {
      "ArrowLeft" => @cursor.column = max(@cursor.column - 1, 0)
      "ArrowRight" => @cursor.column = min(@cursor.column + 1, side - 1)
      "ArrowUp" => @cursor.row = max(@cursor.row - 1, 0)
      "ArrowDown" => @cursor.row = min(@cursor.row + 1, side - 1)
      " " | "Enter" => desk.flip(@cursor)
      else => return
    }

    event.prevent_default()
    event.stop_propagation()
  }

  <svg
    id="pad"
    viewBox="0 0 {side} {side}"
    tabindex="0"
    role="application"
    aria-label="Drawing pad. The arrow keys move, and Space changes a square."
    on.pointerdown={if event.button == 0 { desk.begin_stroke(event.id, cell_under(event)) }}
    on.pointermove={desk.continue_stroke(event.id, cell_under(event))}
    on.pointerup={desk.end_stroke(event.id)}
    on.pointercancel={desk.end_stroke(event.id)}
    on.keydown={press_key(event)}
  >
    <path d={outline(desk.drawing)}/>
    for i in 1..side {
      <line x1={i} y1="0" x2={i} y2={side} class.mirror={desk.is_mirrored and i == side / 2}/>
      <line x1="0" y1={i} x2={side} y2={i}/>
    }
    if desk.drawing == Picture {} { <text x="8" y="8.4">"Draw anything here"</text> }
    <rect class="cursor" x={@cursor.column} y={@cursor.row} width="1" height="1"/>
  </svg>
}

fn cell_under(event: PointerEvent) -> Cell {
  Cell { column: square_at(event.x / event.width), row: square_at(event.y / event.height) }
}

fn square_at(share: F64) -> Int { (share * F64(side)).floor().to_int_clamped(-1000, 1000) }
