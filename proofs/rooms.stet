// Shows that a character perceives nothing new in a room that has the same contents and light as
// before, which is why a world only has to inform the witnesses.

import ../world/laws {
  blocks, can_sense, crosses_door, encloses, has_light, has_way_between, has_way_through_door,
  has_way_to, is_shut_in, opens_onto, perceives_place, shines_on,
}
import ../world/light { Lighting }
import ../world/memory { Mind }
import ../world/scene { Id, Place, Scene }
import ./places

pub spec fn keeps_objects(before: Scene, after: Scene) -> Bool {
  before.size() <= after.size()
    and every id in 0..before.size() { before.traits[id] == after.traits[id] }
}

// Tests whether all that's in a room, in either of two scenes, is the same in both. That includes
// its doors.
pub spec fn has_same_contents(before: Scene, after: Scene, room: Id) -> Bool {
  keeps_objects(before, after) and every id: Id {
    if before.is_in(:on(id), room) or after.is_in(:on(id), room) {
      before.traits.get(id) == after.traits.get(id)
        and before.places.get(id) == after.places.get(id)
        and before.closed.has(id) == after.closed.has(id)
        and before.lit.has(id) == after.lit.has(id)
    }
  }
}

// Light can come in by a door, so it can change while all that's in a room stays the same.
pub spec fn has_same_contents_and_light(before: Scene, after: Scene, room: Id) -> Bool {
  has_same_contents(before, after, room)
    and has_light(before, :inside(room)) == has_light(after, :inside(room))
}

// Tests whether every door of a room is closed and opaque.
pub spec fn is_sealed(scene: Scene, room: Id) -> Bool {
  every far: Id { not opens_onto(scene, room, far) }
}

proof fn same_surroundings(before: Scene, after: Scene, room: Id, place: Place) {
  require has_same_contents(before, after, room)
  decreases before.depth(place)
  claim (before.room_around(place) == room) == (after.room_around(place) == room)
  claim if before.room_around(place) == room {
    before.sides_of(place) == after.sides_of(place) and every id: Id {
      encloses(before, id, place) == encloses(after, id, place)
        and if encloses(before, id, place) {
          blocks(before, id, :sight) == blocks(after, id, :sight)
        }
    }
  }

  if place.holder() is some(holder) {
    places.is_in_room_around(after, holder)
    if before.has(holder) {
      same_surroundings(before, after, room, before.places[holder])
    }
  }
}

proof fn same_way_between(before: Scene, after: Scene, room: Id, here: Place, there: Place) {
  require has_same_contents(before, after, room), after.room_around(here) == room
  require before.has_place(there)
  claim has_way_between(before, here, :sight, there) == has_way_between(after, here, :sight, there)

  same_surroundings(before, after, room, here)
  same_surroundings(before, after, room, there)
  same_membership(before, after, room, there)
  places.doorway_is_exposed(before, there, room)
  places.doorway_is_exposed(after, there, room)
}

proof fn same_membership(before: Scene, after: Scene, room: Id, place: Place) {
  require has_same_contents(before, after, room), before.has_place(place) or place is :on(_)
  claim before.is_in(place, room) == after.is_in(place, room)
  claim if before.is_in(place, room) { before.sides_of(place) == after.sides_of(place) }

  same_surroundings(before, after, room, place)
  if place is not :between(_, _) and place.holder() is some(holder) {
    prove before.is_in(place, room) == before.is_in(:on(holder), room)
    prove after.is_in(place, room) == after.is_in(:on(holder), room)
  }
}

pub proof fn same_way_to(before: Scene, after: Scene, room: Id, here: Place, id: Id) {
  require has_same_contents(before, after, room), after.room_around(here) == room
  claim has_way_to(before, here, :sight, id) == has_way_to(after, here, :sight, id)

  same_surroundings(before, after, room, here)
  same_surroundings(before, after, room, :on(id))
  same_membership(before, after, room, :on(id))
  places.doorway_is_exposed(before, :on(id), room)
  places.doorway_is_exposed(after, :on(id), room)
}

proof fn same_doors(before: Scene, after: Scene, room: Id) {
  require has_same_contents(before, after, room)
  claim every far: Id {
    opens_onto(before, room, far) == opens_onto(after, room, far)
  }
}

pub proof fn same_way_through_door(
  before: Scene,
  after: Scene,
  near: Id,
  far: Id,
  here: Place,
  there: Place,
) {
  require has_same_contents(before, after, near), after.room_around(here) == near
  require has_same_contents(before, after, far)
  require before.room_around(there) == far or after.room_around(there) == far
  claim has_way_through_door(before, here, there) == has_way_through_door(after, here, there)
  claim before.room_around(there) == after.room_around(there)

  same_surroundings(before, after, near, here)
  same_surroundings(before, after, far, there)
  same_doors(before, after, near)
}

// Where no light comes in by a door, only the room itself matters.
proof fn same_own_light(before: Scene, after: Scene, room: Id, here: Place) {
  require has_same_contents(before, after, room), after.room_around(here) == room
  require is_sealed(after, room) or is_shut_in(after, here)
  claim has_light(before, here) == has_light(after, here)

  same_surroundings(before, after, room, here)
  same_doors(before, after, room)
  prove is_sealed(before, room) or is_shut_in(before, here)
  prove every id: Id { shines_on(before, id, here) == shines_on(after, id, here) } by {
    same_way_to(before, after, room, here, id)
  }
}

proof fn same_light(before: Scene, after: Scene, room: Id, here: Place) {
  require has_same_contents_and_light(before, after, room), after.room_around(here) == room
  claim has_light(before, here) == has_light(after, here)

  same_surroundings(before, after, room, here)
  if is_shut_in(after, here) {
    same_own_light(before, after, room, here)
  } else {
    places.shares_light(before, here, room)
  }
}

proof fn sealed_room_looks_the_same(before: Scene, after: Scene, character: Id, room: Id) {
  require has_same_contents(before, after, room), is_sealed(after, room)
  require after.is_character(character), after.room_around(:on(character)) == room
  claim has_same_contents_and_light(before, after, room)
  claim every id: Id {
    can_sense(before, character, :sight, id) == can_sense(after, character, :sight, id)
  }

  here = after.places[character]
  prove after.is_in(:on(character), room)
  same_doors(before, after, room)
  same_surroundings(before, after, room, here)
  same_own_light(before, after, room, here)
  prove every id: Id {
    can_sense(before, character, :sight, id) == can_sense(after, character, :sight, id)
  } by {
    same_way_to(before, after, room, here, id)
    prove not crosses_door(before, here, :sight, :on(id))
  }
}

pub proof fn stays_lit_the_same(
  before: Scene,
  after: Scene,
  earlier: Lighting,
  later: Lighting,
  room: Id,
) {
  require has_same_contents(before, after, room), earlier.fits(before), later.fits(after)
  require after.is_room(room), earlier.lit_rooms.has(room) == later.lit_rooms.has(room)
  claim has_same_contents_and_light(before, after, room)

  same_doors(before, after, room)
  if is_sealed(after, room) { same_own_light(before, after, room, :inside(room)) }
}

// Tests whether a character's room has the same contents and light, and so has any other in which
// they can see a place.
pub spec fn has_same_view(before: Scene, after: Scene, character: Id, there: Place) -> Bool {
  here = after.places.get(character) else return false
  room = after.room_around(here) else return false
  after.is_character(character)
    and has_same_contents_and_light(before, after, room)
    and if crosses_door(after, here, :sight, there) and after.room_around(there) is some(far) {
      has_same_contents_and_light(before, after, far)
    }
}

proof fn crossed_before(before: Scene, after: Scene, character: Id, there: Place) {
  require has_same_view(before, after, character, there)

  spec here = after.places[character]

  claim before.places.get(character) == here and has_light(before, here) == has_light(after, here)
  claim before.room_around(here) == after.room_around(here)
  claim if crosses_door(after, here, :sight, there) { crosses_door(before, here, :sight, there) }

  if after.room_around(here) is some(room) {
    prove after.is_in(:on(character), room)
    same_surroundings(before, after, room, here)
    same_light(before, after, room, here)
    if crosses_door(after, here, :sight, there) and after.room_around(there) is some(far) {
      same_way_through_door(before, after, room, far, here, there)
    }
  }
}

proof fn saw_before(before: Scene, after: Scene, character: Id, id: Id) {
  require has_same_view(before, after, character, :on(id)), can_sense(after, character, :sight, id)
  claim can_sense(before, character, :sight, id) and before.has(id)

  here = after.places[character]
  crossed_before(before, after, character, :on(id))
  if after.room_around(here) is some(room) { same_way_to(before, after, room, here, id) }
}

proof fn same_occupant(before: Scene, after: Scene, room: Id, place: Place, id: Id) {
  require has_same_contents(before, after, room), after.is_in(place, room)
  claim (before.places.get(id) == place) == (after.places.get(id) == place)

  if before.places.get(id) == place { same_membership(before, after, room, place) }
}

proof fn perceived_before(before: Scene, after: Scene, character: Id, place: Place, id: Id) {
  require has_same_view(before, after, character, place), perceives_place(after, character, place)
  claim if before.has_place(place) { perceives_place(before, character, place) }
  claim (before.places.get(id) == place) == (after.places.get(id) == place)

  here = after.places[character]
  crossed_before(before, after, character, place)
  if after.room_around(here) is some(room) {
    if before.has_place(place) { same_way_between(before, after, room, here, place) }
    if after.is_in(place, room) {
      same_occupant(before, after, room, place, id)
    } else if after.room_around(place) is some(far) {
      same_occupant(before, after, far, place, id)
    }
  }
}

pub proof fn stays_taken_in(before: Scene, after: Scene, character: Id, mind: Mind, id: Id) {
  require has_same_view(before, after, character, :on(id))
  require mind.is_current_about(before, character, id)
  claim mind.has_taken_in(after, character, id)

  if can_sense(after, character, :sight, id) { saw_before(before, after, character, id) }
  if after.places.get(id) is some(place) {
    crossed_before(before, after, character, :on(id))
    if perceives_place(after, character, place) {
      places.perceives_only_nearby(after, character, place)
      places.goes_with_place(after, id)
      perceived_before(before, after, character, place, id)
      places.goes_with_place(before, id)
    }
  }
}

proof fn stays_current_about(before: Scene, after: Scene, character: Id, mind: Mind, id: Id) {
  require every place: Place { has_same_view(before, after, character, place) }
  require mind.is_current_about(before, character, id)
  claim mind.is_current_about(after, character, id)

  stays_taken_in(before, after, character, mind, id)
  if mind.recall(id) is :at(believed) {
    if perceives_place(after, character, believed) {
      perceived_before(before, after, character, believed, id)
    }
  }
}

pub proof fn stays_current(before: Scene, after: Scene, character: Id, mind: Mind) {
  require mind.is_current(before, character)
  require after.is_character(character), keeps_objects(before, after)
  require if after.room_around(:on(character)) is some(room) {
    has_same_contents_and_light(before, after, room) and every far: Id {
      if opens_onto(after, room, far) { has_same_contents_and_light(before, after, far) }
    }
  }

  claim mind.is_current(after, character)

  if after.room_around(:on(character)) is some(room) {
    crossed_before(before, after, character, :on(room))
    if can_sense(after, character, :sight, room) { saw_before(before, after, character, room) }
    prove every id: Id { mind.is_current_about(after, character, id) } by {
      stays_current_about(before, after, character, mind, id)
    }
  }
}

pub proof fn sealed_room_shows_nothing(
  before: Scene,
  after: Scene,
  character: Id,
  mind: Mind,
  room: Id,
) {
  require has_same_contents(before, after, room), is_sealed(after, room)
  require after.is_character(character), after.room_around(:on(character)) == room
  require mind.is_current(before, character)
  claim mind.is_current(after, character)
  claim every id: Id {
    can_sense(before, character, :sight, id) == can_sense(after, character, :sight, id)
  }

  sealed_room_looks_the_same(before, after, character, room)
  stays_current(before, after, character, mind)
}
