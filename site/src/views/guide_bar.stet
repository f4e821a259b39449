// What the guide has to say about the visitor's room.
import icons { Icon }
import ../rules/guide { Exhibit }
import ../rules/level
import ../rules/notation { place_name }
import ../visit

pub view GuideBar() {
  <div class="guide-bar">
    <Icon name={icons.award}/>
    <p role="status">
      <strong>"The guide: "</strong>
      if visit.is_flying {
        "“Hold on to your hat.”"
      } else {
        {remark(visit.ranking, visit.here == visit.favorite.address)}
      }
    </p>
    if visit.is_flying {
      <button on.click={visit.skip_move()}>"Skip the flight"</button>
    } else {
      <button on.click={visit.see_favorite()}>"Show me"</button>
    }
  </div>
}

fn remark(ranking: [Exhibit], is_in_front: Bool) -> Text {
  Exhibit { address, order, .. } = ranking[0]
  frame = place_name(address, level.frame)
  subject = if is_in_front { "The one in front of you, {frame}," } else { frame }
  symmetry = "{order.symmetry_percent().to_fixed(1)}% symmetric"
  smoothness = "{order.smoothness_percent().to_fixed(1)}% smooth"
  "“{subject} is the most orderly in your room: {symmetry} and {smoothness}.{aside_on_ties(ranking)}”"
}

fn aside_on_ties(ranking: [Exhibit]) -> Text {
  match ranking.count(other => other.order.score() == ranking[0].order.score()) {
    1 => ""
    2 => " It ties with {place_name(ranking[1].address, level.frame)}."
    count => " It ties with {count - 1} others."
  }
}
