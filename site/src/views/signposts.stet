// What lies over the canvas: the name of what's showing, and the controls for the zoom.
import icons { Icon }
import ../rules/amounts
import ../rules/level { Level }
import ../rules/notation { place_name }
import ../space/plan
import ../visit

pub view Caption() {
  live at = visit.levels.caption

  <div class="caption">
    <h2>{place_name(visit.in_view, @at)}</h2>
    <p>{size_of(@at)}</p>
    <p class="muted">{likeness_in(@at)}</p>
  </div>
}

fn size_of(at: Level) -> Text {
  if at == level.frame { return "1 picture, 1 meter across" }
  pictures = amounts.counted(2.0.powi(level.loose_squares(at)), "picture")
  "{pictures}, {amounts.distance(plan.width_of(at) / plan.units_per_meter)} across"
}

fn likeness_in(at: Level) -> Text {
  if at == level.frame { return "It hangs here and nowhere else." }
  if at == level.museum { return "Every picture is in here, exactly once." }
  likeness = "They're alike in all but {level.loose_squares(at)} squares."
  if at == level.room {
    return "{likeness} Click a frame, walk with the arrow keys, or scroll to zoom out."
  }

  if at <= level.wing { return likeness }
  "{likeness} Each {level.name(at - 1).lower_ascii()}'s sign is gray where its own pictures vary."
}

pub view ZoomBar() {
  live at = visit.levels.zoom_bar

  <div class="zoom-bar" inert={visit.is_flying}>
    <button
      class="ghost icon"
      aria-label="Zoom in"
      disabled={@at == level.frame}
      on.click={visit.zoom_to(@at - 1)}
    >
      <Icon name={icons.zoom_in}/>
    </button>
    <input
      type="range"
      aria-label="Zoom"
      aria-valuetext={level.name(@at)}
      min={level.frame}
      max={level.museum}
      value={Int(@at)}
      on.input={visit.zoom_to(value)}
      on.keydown={if event.key.starts_with("Arrow") { event.stop_propagation() }}
    />
    <button
      class="ghost icon"
      aria-label="Zoom out"
      disabled={@at == level.museum}
      on.click={visit.zoom_to(@at + 1)}
    >
      <Icon name={icons.zoom_out}/>
    </button>
    <button class="ghost" on.click={visit.return_to_room()}>
      <Icon name={icons.map_pin}/>"My room"
    </button>
  </div>
}
