// The label for the picture in front of the visitor, and the best of the rest of her room.
import icons { Icon }
import ../desk
import ../links
import ../rules/address { Heading }
import ../rules/guide { exhibit_at, number_at, number_for }
import ../rules/hanging { picture_at }
import ../rules/level
import ../rules/notation { place_name, write_spaced }
import ../rules/picture { Picture }
import ../visit
import ./panel
import ./print { Print }

const shortlist_size = 5

pub view Label() {
  live exhibit = exhibit_at(visit.here)

  <div class="compass">
    <div
      class="framed"
      role="img"
      aria-label="The picture in {place_name(visit.here, level.frame)}"
    >
      <Print picture={@exhibit.picture}/>
    </div>
    for heading in Heading.all { <Neighbor heading={heading} own={@exhibit.picture}/> }
  </div>
  <p class="hint">"Each neighbor differs by the one ringed square."</p>
  <dl class="scores">
    <div><dt>"Symmetry"</dt><dd>"{@exhibit.order.symmetry_percent().to_fixed(1)}%"</dd></div>
    <div><dt>"Smoothness"</dt><dd>"{@exhibit.order.smoothness_percent().to_fixed(1)}%"</dd></div>
    <div>
      <dt>"In this room"</dt>
      <dd>"No. {number_for(visit.ranking, @exhibit.order)} of {visit.ranking.size}"</dd>
    </div>
  </dl>
  <h3>"The guide's top five"</h3>
  <Shortlist/>
  <h3>"Its only address"</h3>
  <p class="address">{write_spaced(visit.here)}</p>
  <div class="row">
    <button on.click={links.copy_link(visit.here)}><Icon name={icons.link}/>"Copy link"</button>
    <button on.click={redraw(@exhibit.picture)}><Icon name={icons.pencil}/>"Redraw it"</button>
  </div>
}

fn redraw(picture: Picture) {
  desk.replace_with(picture)
  panel.show_pad()
  Window.focus("pad")
}

view Neighbor(heading: Heading, own: Picture) {
  if visit.here.step(heading) is some(next) {
    picture = picture_at(next)
    label = number_at(visit.ranking, next).map(number => "No. {number}")
    <button
      class="plain neighbor to-{heading.name}"
      aria-label={
        if label is some(words) { "Step {heading.name}, {words}" } else { "Step {heading.name}" }
      }
      on.click={visit.look_at(next)}
    >
      <Print picture={picture} ringed={picture.differences(own)}/>
      if label is some(words) { <span class="his-number">{words}</span> }
    </button>
  } else {
    <span class="outer-wall to-{heading.name}">"Outer wall"</span>
  }
}

view Shortlist() {
  <ol class="shortlist">
    for i, exhibit in visit.ranking[..shortlist_size] key i {
      name = place_name(exhibit.address, level.frame)
      <li>
        <button
          class="plain"
          aria-label="Go to {name}"
          aria-current={if exhibit.address == visit.here { "true" }}
          on.click={visit.look_at(exhibit.address)}
        >
          <Print picture={exhibit.picture}/>
          <span>"{exhibit.order.percent().to_fixed(1)}%"</span>
        </button>
      </li>
    }
  </ol>
}
