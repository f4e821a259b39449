// The directions to the destination.
import ../flights
import ../last_flight
import ../rules/address { Address }
import ../rules/amounts
import ../rules/directions { Leg, presses }
import ../rules/hanging { picture_at }
import ../space/point { meters_between }
import ../visit
import ../wayfinding { Standing, Way }
import ./print { Print }

pub view Route() {
  if wayfinding.way is some(way) {
    <Summary to={way.to}/>
    <Controls way={way}/>
    if visit.here != way.to {
      <p class="hint">
        "Go to the green mark with the arrow keys, or click it, or press Next or N."
      </p>
    }
    <Length way={way}/>
    <Lines way={way}/>
  } else {
    <p class="empty">
      "Draw something at the front desk and ask to be flown or walked there. The directions will be here."
    </p>
  }
}

// What she's told, and the words of the link that flies her to the destination.
table news_for(standing: Standing) -> (Str, Str?) {
  :flying_there => ("On our way…", none)
  :flying_back  => ("Going back to where you set out…", none)
  :arrived      => ("Here it is. It has always hung here.", none)
  :wandered_off => ("You've wandered off.", "Take me back")
  :at_start     => ("You set out from here.", "Fly me there")
  :on_the_way   => ("This is the way.", "Fly me there")
}

view Summary(to: Address) {
  (news, offer) = news_for(wayfinding.standing_toward(to))

  <div class="summary">
    <div class="framed"><Print picture={picture_at(to)}/></div>
    <div role="status">
      <p class="news">
        {news}
        if offer is some(words) {
          " "
          // With a key, a link doesn't keep the focus when it becomes another.
          <button class="link" key={words} on.click={flights.fly_to(to)}>{words}</button>
        }
      </p>
      if visit.here != to { <p class="count">{count_of(wayfinding.legs_to_go)}</p> }
    </div>
  </div>
}

fn count_of(route: [Leg]) -> Text {
  "{route.size.with_noun("line", "lines")}, {presses(route).with_noun("press", "presses")} to go"
}

// Next stays in its place after the last line, so that one press too many hits nothing else.
view Controls(way: Way) {
  <div class="controls">
    <div class="next" class.flown={way.origin == :take_off}>
      <p>
        if wayfinding.legs_to_go.first() is some(leg) {
          "{leg.in_words()} to "<b>{leg.stop_name(way.to)}</b>
        } else {
          "There's no further to go."
        }
      </p>
      <button
        class="primary"
        aria-disabled={wayfinding.legs_to_go.is_empty()}
        on.click={wayfinding.walk_first_leg()}
      >
        "Next"
      </button>
    </div>

    <button on.click={wayfinding.show_the_way()}>"Show the way"</button>
    <button on.click={wayfinding.forget()}>"Forget it"</button>
  </div>
}

view Length(way: Way) {
  meters = meters_between(way.from, way.to)
  (distance, time) = (amounts.distance(meters), amounts.walking_time(meters))

  <p class="length">
    if way.from != way.to {
      <span>"It's {distance} from {way.origin.words}, or {time} on foot."</span>
    }
    if last_flight.start is some(start) and start != visit.here {
      " "
      <button class="link" on.click={flights.return_to_start()}>"Go to the start"</button>
    }
  </p>
}

view Lines(way: Way) {
  <ol class="legs">
    for leg in way.lines key leg.at {
      <li class.ahead={is_ahead(leg, way.to)}>
        <span>{leg.in_words()}</span>" to "<b>{leg.stop_name(way.to)}</b>
      </li>
    }
  </ol>
}

// The legs light up as the flight comes down past their levels.
fn is_ahead(leg: Leg, to: Address) -> Bool {
  visit.is_flying and visit.here == to and leg.at < visit.lowest_level_reached
}
