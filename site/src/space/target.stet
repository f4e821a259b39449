// The frame, room or district that's under the pointer.
import ../rules/address { Address }
import ../rules/guide { Exhibit, number_at }
import ../rules/level { Level }
import ../rules/notation { place_name }

// `address` is where a click would take the visitor, and `number` is the guide's.
pub data Target { address: Address, at: Level, number: Int? }

// `ranking` is that of her own room.
pub fn Target.new(address: Address, at: Level, ranking: [Exhibit]) -> Target {
  Target { address, at, number: if at == level.frame { number_at(ranking, address) } else { none } }
}

pub fn Target.in_words(self) -> Text {
  name = place_name(@address, @at)
  if @number is some(number) { "{name}, No. {number}" } else { name }
}
