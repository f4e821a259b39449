// The directions for the latest trip.
import ../rules/amounts
import ../rules/directions { Leg, legs }
import ../rules/hanging { picture_at }
import ../space/point { meters_between }
import ../trips { Trip }
import ../visit
import ./print { Print }

pub view Route() {
  if trips.latest is some(trip) {
    <Summary trip={trip}/>
    <p class="hint">
      "To walk a line, zoom to one level above the place that it names, and use the arrow keys. "
      if visit.here != trip.from {
        <button class="link" on.click={trips.return_to_start()}>"Go to the start"</button>
      }
    </p>
    <ol class="legs">
      for leg in legs(trip.from, trip.to) key leg.at {
        <li class.ahead={is_ahead(leg, trip)}>
          <span>{leg.in_words()}</span>" to "<b>{leg.stop_name(trip.to)}</b>
        </li>
      }
    </ol>
  } else {
    <p class="empty">
      "Draw something at the front desk and ask to be flown there. The directions will be here, in case you'd rather walk."
    </p>
  }
}

view Summary(trip: Trip) {
  meters = meters_between(trip.from, trip.to)

  <div class="summary">
    <div class="framed"><Print picture={picture_at(trip.to)}/></div>
    <div>
      <p class="news" role="status">
        if visit.is_on_trip {
          if visit.here == trip.to { "On our way…" } else { "Going back to where you set out…" }
        } else if visit.here == trip.to {
          "Here it is. It has always hung here."
        } else if visit.here == trip.from {
          "You set out from here. "
          <button class="link" on.click={trips.fly_to(trip.to)}>"Fly me there"</button>
        } else {
          "You've wandered off. "
          <button class="link" on.click={trips.fly_to(trip.to)}>"Take me back"</button>
        }
      </p>
      <p class="length">
        "It's {amounts.distance(meters)} from where you set out, or {amounts.walking_time(meters)} on foot."
      </p>
    </div>
  </div>
}

// The legs light up as the flight comes down past their levels.
fn is_ahead(leg: Leg, trip: Trip) -> Bool {
  visit.is_on_trip and visit.here == trip.to and leg.at < visit.lowest_level_reached
}
