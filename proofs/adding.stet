// Shows that adding an object, which starts offstage, changes no room and goes unnoticed.

import ../world/laws { has_light, opens_onto, shines_on }
import ../world/light { Lighting }
import ../world/memory { Mind }
import ../world/scene { Id, Place, Scene, Traits }
import ./rooms

pub spec fn adds(before: Scene, after: Scene, traits: Traits) -> Bool {
  after.traits == before.traits + [traits]
    and after.places == before.places + [:offstage]
    and after.closed == before.closed
    and after.lit == before.lit
}

proof fn same_room_after_adding(before: Scene, after: Scene, traits: Traits, place: Place) {
  require adds(before, after, traits)
  decreases before.depth(place)
  claim place.holder() == before.size() or before.room_around(place) == after.room_around(place)

  if place.holder() is some(holder) and before.has(holder) {
    same_room_after_adding(before, after, traits, before.places[holder])
  }
}

proof fn keeps_contents(before: Scene, after: Scene, traits: Traits, room: Id) {
  require adds(before, after, traits), before.has(room)
  claim rooms.has_same_contents(before, after, room)
}

proof fn keeps_contents_and_light(before: Scene, after: Scene, traits: Traits, room: Id) {
  require adds(before, after, traits), before.is_room(room)
  claim rooms.has_same_contents_and_light(before, after, room)

  here = Place.inside(room)
  keeps_contents(before, after, traits, room)
  prove every id in before.lit { shines_on(before, id, here) == shines_on(after, id, here) } by {
    rooms.same_way_to(before, after, room, here, id)
    same_room_after_adding(before, after, traits, :on(id))
    if before.room_around(:on(id)) is some(far) {
      rooms.same_way_through_door(before, after, room, far, here, :on(id))
    }
  }
}

pub proof fn keeps_lighting(before: Scene, after: Scene, traits: Traits, lighting: Lighting) {
  require adds(before, after, traits), lighting.fits(before)
  claim lighting.fits(after)

  prove every room: Id {
    every far: Id {
      if opens_onto(after, room, far) {
        lighting.lit_rooms.has(room) == has_light(after, :inside(room))
      }
    }
  } by {
    prove opens_onto(before, room, far)
    keeps_contents_and_light(before, after, traits, room)
  }
}

pub proof fn goes_unnoticed(
  before: Scene,
  after: Scene,
  traits: Traits,
  character: Id,
  mind: Mind,
) {
  require adds(before, after, traits)
  claim if before.is_character(character) and mind.is_current(before, character) {
    mind.is_current(after, character)
  }

  if before.is_character(character) and mind.is_current(before, character) {
    same_room_after_adding(before, after, traits, :on(character))
    prove every room: Id {
      if before.is_room(room) { rooms.has_same_contents_and_light(before, after, room) }
    } by {
      keeps_contents_and_light(before, after, traits, room)
    }

    rooms.stays_current(before, after, character, mind)
  }
}
