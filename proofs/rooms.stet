// Shows that a change in one room can't be perceived from another, which is why a world only has
// to inform the witnesses.

import ../world/laws { encloses, has_light, has_way_between, has_way_to, locates, perceives_place }
import ../world/memory { Mind }
import ../world/scene { Id, Place, Scene, Traits }

// Tests whether all that's in a room, in either of two scenes, is the same in both.
pub spec fn is_unchanged(before: Scene, after: Scene, room: Id) -> Bool {
  every id: Id {
    if before.room_around(:on(id)) == room or after.room_around(:on(id)) == room {
      before.traits.get(id) == after.traits.get(id)
        and before.places.get(id) == after.places.get(id)
        and before.closed.has(id) == after.closed.has(id)
        and before.lit.has(id) == after.lit.has(id)
    }
  }
}

proof fn same_surroundings(before: Scene, after: Scene, room: Id, place: Place) {
  require is_unchanged(before, after, room)
  decreases before.depth(place)
  claim (before.room_around(place) == room) == (after.room_around(place) == room)
  claim if before.room_around(place) == room {
    every id: Id {
      encloses(before, id, place) == encloses(after, id, place)
        and if encloses(before, id, place) { before.room_around(:on(id)) == room }
    }
  }

  if place.holder() is some(holder) and before.has(holder) {
    same_surroundings(before, after, room, before.places[holder])
  }
}

proof fn same_way_between(before: Scene, after: Scene, room: Id, here: Place, there: Place) {
  require is_unchanged(before, after, room), after.room_around(here) == room
  claim has_way_between(before, here, :sight, there) == has_way_between(after, here, :sight, there)

  same_surroundings(before, after, room, here)
  same_surroundings(before, after, room, there)
}

proof fn same_way_to(before: Scene, after: Scene, room: Id, here: Place, id: Id) {
  require is_unchanged(before, after, room), after.room_around(here) == room
  claim has_way_to(before, here, :sight, id) == has_way_to(after, here, :sight, id)

  same_surroundings(before, after, room, here)
  same_surroundings(before, after, room, :on(id))
}

proof fn locates_only_in_room(scene: Scene, character: Id, id: Id) {
  claim if locates(scene, character, id) {
    scene.room_around(:on(id)) == scene.room_around(:on(character))
  }
}

proof fn stays_current_about(
  before: Scene,
  after: Scene,
  room: Id,
  character: Id,
  mind: Mind,
  id: Id,
) {
  require is_unchanged(before, after, room), before.size() <= after.size()
  require after.is_character(character), after.room_around(:on(character)) == room
  require mind.is_current_about(before, character, id)
  claim mind.is_current_about(after, character, id)

  here = after.places[character]
  prove before.places.get(character) == here
  prove every other: Id {
    has_way_to(before, here, :sight, other) == has_way_to(after, here, :sight, other)
  } by {
    same_way_to(before, after, room, here, other)
  }

  prove has_light(before, here) == has_light(after, here)
  prove every place: Place {
    perceives_place(before, character, place) == perceives_place(after, character, place)
  } by {
    same_way_between(before, after, room, here, place)
  }

  locates_only_in_room(before, character, id)
  locates_only_in_room(after, character, id)
}

pub proof fn stays_current(before: Scene, after: Scene, character: Id, mind: Mind) {
  require mind.is_current(before, character)
  require if after.room_around(:on(character)) is some(room) { is_unchanged(before, after, room) }
  require after.is_character(character), before.size() <= after.size()
  claim mind.is_current(after, character)

  if after.room_around(:on(character)) is some(room) {
    prove every id: Id { mind.is_current_about(after, character, id) } by {
      stays_current_about(before, after, room, character, mind, id)
    }
  }
}

proof fn same_room_after_adding(before: Scene, after: Scene, traits: Traits, place: Place) {
  require after.traits == before.traits + [traits], after.places == before.places + [:offstage]
  decreases before.depth(place)
  claim place.holder() == before.size() or before.room_around(place) == after.room_around(place)

  if place.holder() is some(holder) and before.has(holder) {
    same_room_after_adding(before, after, traits, before.places[holder])
  }
}

pub proof fn adding_goes_unnoticed(
  before: Scene,
  after: Scene,
  traits: Traits,
  character: Id,
  mind: Mind,
) {
  require after.traits == before.traits + [traits], after.places == before.places + [:offstage]
  require after.closed == before.closed, after.lit == before.lit
  claim if before.is_character(character) and mind.is_current(before, character) {
    mind.is_current(after, character)
  }

  if before.is_character(character) and mind.is_current(before, character) {
    same_room_after_adding(before, after, traits, :on(character))
    stays_current(before, after, character, mind)
  }
}
