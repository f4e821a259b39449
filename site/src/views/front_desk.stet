// The front desk, where a visitor draws a picture and asks where it is.
import icons { Icon }
import ../desk
import ../flights
import ../rules/amounts
import ../rules/hanging { address_of }
import ../rules/notation
import ../rules/picture { Picture }
import ../rules/postcards { Postcard }
import ../rules/sketch { inverted }
import ../space/point { meters_between }
import ../visit
import ../wayfinding
import ./pad { Pad }
import ./print { Print }

pub view FrontDesk() {
  live address = address_of(desk.drawing)

  <Pad/>
  <div class="tools">
    <Tool
      label="Undo"
      icon={icons.undo_2}
      disabled={not desk.history.can_undo()}
      on.click={desk.undo_change()}
    />
    <Tool
      label="Redo"
      icon={icons.redo_2}
      disabled={not desk.history.can_redo()}
      on.click={desk.redo_change()}
    />
    <Tool
      label="Mirror"
      icon={icons.flip_horizontal_2}
      aria-pressed={desk.is_mirrored}
      on.click={desk.toggle_mirror()}
    />
    <Tool
      label="Invert"
      icon={icons.contrast}
      on.click={desk.replace_with(inverted(desk.drawing))}
    />
    <Tool label="Clear" icon={icons.eraser} on.click={desk.replace_with(Picture {})}/>
  </div>
  <div class="ways">
    <button class="primary" on.click={flights.fly_to(@address)}>
      <Icon name={icons.send}/>"Fly me to it"
    </button>
    <button on.click={wayfinding.ask_the_way(@address)}>
      <Icon name={icons.footprints}/>"Walk me there"
    </button>
  </div>
  <p class="hint whereabouts">
    if @address == visit.here {
      if visit.is_flying { "You're on your way to it." } else { "You're standing in front of it." }
    } else {
      "It hangs {amounts.distance(meters_between(visit.here, @address))} from you."
    }
  </p>
  <h3>"Or start from a postcard"</h3>
  <div class="postcards">
    for postcard in Postcard.all {
      <button
        class="plain"
        aria-label="The {postcard.name}"
        on.click={desk.replace_with(postcard.picture())}
      >
        <Print picture={postcard.picture()}/>
      </button>
    }
  </div>
  <button on.click={flights.fly_anywhere()}><Icon name={icons.dices}/>"Take me anywhere"</button>
  <AddressForm/>
}

// These aren't the form's own, since it goes whenever another tab of the panel is shown.
var typed = ""
var is_refused = false

view AddressForm() {
  fn look_up() {
    address = notation.read_loosely(@typed) else {
      @is_refused = true
      return
    }

    @typed = ""
    flights.fly_to(address)
  }

  <form on.submit={look_up()}>
    <input
      aria-label="Address"
      placeholder="Or paste an address"
      autocomplete="off"
      spellcheck="false"
      aria-invalid={@is_refused}
      value={edit @typed}
      on.input={@is_refused = false}
    />
    <button disabled={@typed.is_blank()}>"Go"</button>
    if @is_refused {
      <p class="danger" role="alert">
        "No picture has that address. An address is {notation.pair_count} pairs of a letter and a digit, such as F6 C3."
      </p>
    }
  </form>
}

view Tool(label: Str, icon: icons.Drawing, ...button) {
  <button class="ghost" ...><Icon name={icon}/>{label}</button>
}
