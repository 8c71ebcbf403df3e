// What World.grant promises, a subject at a time. Each of these compares the world before a request
// with the world after it. None of this runs.
part of world

// Short of beginning another winter, nothing that the viewer asks for feeds or moves a bird, or
// reaches the winter left alone.
spec fn spares_the_birds(request: Request, before: World, after: World) -> Bool {
  if request is :begin_again | :begin_other_kind | :try_again {
    after.winters.left_alone is none
  } else {
    same_moment(before.winters.yours, after.winters.yours)
      and keeps_the_comparison(before.winters, after.winters)
  }
}

spec fn looking_is_not_touching(request: Request, before: World, after: World) -> Bool {
  request is not :pan(_, _) | :zoom(_, _) | :follow(_) | :follow_a_walker | :show_huddle
    or identical(after.winters, before.winters)
}

// Working the ice tells the birds nothing new of each other or of the wind, and leveling takes all
// of it away.
spec fn ice_changes_only_ice(request: Request, before: World, after: World) -> Bool {
  match request {
    :begin_ridge(_, _) | :extend_ridge(_, _) | :raise_windbreak | :put_ice_back =>
      same_but_for_ice(before.winters.yours, after.winters.yours)
    :level_ice =>
      same_but_for_ice(before.winters.yours, after.winters.yours) and standing_ice(after).is_empty()
    else => true
  }
}

// The offer is of just what the last leveling took away. It lasts until it's taken, new ice rises
// or a winter begins.
spec fn offer_lasts(request: Request, before: World, after: World) -> Bool {
  old_ice = standing_ice(before)
  match request {
    :level_ice => after.ice.offer == if old_ice.is_empty() { before.ice.offer } else { old_ice }
    :put_ice_back | :begin_again | :begin_other_kind | :try_again => after.ice.offer.is_empty()
    else => if standing_ice(after).size > old_ice.size {
      after.ice.offer.is_empty()
    } else {
      after.ice.offer == before.ice.offer
    }
  }
}

// Taking the offer raises each of its blocks that no bird is in the way of, and no other. With no
// offer, nothing happens.
spec fn offer_is_honored(request: Request, before: World, after: World) -> Bool {
  if request is not :put_ice_back { return true }
  if before.ice.offer.is_empty() { return identical(after, before) }
  standing_ice(after) == clear_of(before.winters.yours.colony.floe.spots, before.ice.offer)
}

spec fn standing_ice(world: World) -> [Spot] { world.winters.yours.colony.ice() }
