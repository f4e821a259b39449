// The facts about steps that the directions rely on.
part of address

pub proof fn a_step_toward_a_place_succeeds(
  from: Address,
  at: Level,
  heading: Heading,
  far: Address,
) {
  require match heading {
    :left => far.places_across(at) < from.places_across(at)
    :right => far.places_across(at) > from.places_across(at)
    :up => far.places_up(at) > from.places_up(at)
    :down => far.places_up(at) < from.places_up(at)
  }

  claim from.next_place(at, heading) is not none

  count.the_ends_bound_the_blocks(from.across, far.across, bits_across(at))
  count.the_ends_bound_the_blocks(from.up, far.up, bits_up(at))
}

pub proof fn a_place_and_a_spot_settle_an_address(a: Address, b: Address, at: Level) {
  require is_places_away(a, at, 0, 0, b)
  claim a == b

  count.blocks_tell_counts_apart(a.across, b.across, bits_across(at))
  count.blocks_tell_counts_apart(a.up, b.up, bits_up(at))
}
