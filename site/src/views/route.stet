// The directions to the destination.
import ../flights
import ../rules/address { Address }
import ../rules/amounts
import ../rules/directions { Leg, legs, presses }
import ../rules/hanging { picture_at }
import ../space/point { meters_between }
import ../visit
import ../wayfinding
import ./print { Print }

pub view Route() {
  if wayfinding.destination is some(to) {
    <Summary to={to}/>
    <Controls to={to}/>
    if visit.here != to {
      <p class="hint">
        "Go to the green mark with the arrow keys, or click it, or press Next or N."
      </p>
    }
    <Length to={to}/>
    <Lines to={to}/>
  } else {
    <p class="empty">
      "Draw something at the front desk and ask to be flown or walked there. The directions will be here."
    </p>
  }
}

view Summary(to: Address) {
  <div class="summary">
    <div class="framed"><Print picture={picture_at(to)}/></div>
    <div role="status">
      <p class="news">
        if visit.is_flying {
          if visit.here == to { "On our way…" } else { "Going back to where you set out…" }
        } else if visit.here == to {
          "Here it is. It has always hung here."
        } else if flights.last_stop == some(to) {
          "You've wandered off. "
          <button class="link" on.click={flights.fly_to(to)}>"Take me back"</button>
        } else {
          if flights.start == some(visit.here) {
            "You set out from here. "
          } else {
            "This is the way. "
          }
          <button class="link" on.click={flights.fly_to(to)}>"Fly me there"</button>
        }
      </p>
      if visit.here != to { <p class="count">{count_of(wayfinding.legs_to_go)}</p> }
    </div>
  </div>
}

fn count_of(route: [Leg]) -> Text {
  "{route.size.with_noun("line", "lines")}, {presses(route).with_noun("press", "presses")} to go"
}

// Next stays in its place after the last line, so that one press too many hits nothing else.
view Controls(to: Address) {
  <div class="controls">
    <div class="next" class.flown={wayfinding.flown_from is not none}>
      <p>
        if wayfinding.legs_to_go.first() is some(leg) {
          "{leg.in_words()} to "<b>{leg.stop_name(to)}</b>
        } else {
          "There's no further to go."
        }
      </p>
      <button
        class="primary"
        aria-disabled={wayfinding.legs_to_go.is_empty()}
        on.click={wayfinding.walk_first_leg()}
      >
        "Next"
      </button>
    </div>

    <button on.click={wayfinding.show_the_way()}>"Show the way"</button>
    <button on.click={wayfinding.forget()}>"Forget it"</button>
  </div>
}

view Length(to: Address) {
  from = wayfinding.flown_from else visit.here
  meters = meters_between(from, to)
  origin = if wayfinding.flown_from is none { "you" } else { "where you set out" }

  <p class="length">
    if from != to {
      <span>
        "It's {amounts.distance(meters)} from {origin}, or {amounts.walking_time(meters)} on foot."
      </span>
    }
    if flights.start is some(start) and start != visit.here {
      " "
      <button class="link" on.click={flights.return_to_start()}>"Go to the start"</button>
    }
  </p>
}

view Lines(to: Address) {
  live route = if wayfinding.flown_from is some(from) {
    legs(from, to)
  } else {
    wayfinding.legs_to_go
  }

  <ol class="legs">
    for leg in @route key leg.at {
      <li class.ahead={is_ahead(leg, to)}>
        <span>{leg.in_words()}</span>" to "<b>{leg.stop_name(to)}</b>
      </li>
    }
  </ol>
}

// The legs light up as the flight comes down past their levels.
fn is_ahead(leg: Leg, to: Address) -> Bool {
  visit.is_flying and visit.here == to and leg.at < visit.lowest_level_reached
}
