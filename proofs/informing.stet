// Shows that `inform` misses no witness, and no object that a witness has to look at again.

import ../world/laws
import ../world/memory { Mind }
import ../world/scene { Id, Scene }
import ../world/senses { Zone }
import ../world/witnesses { needs_a_look }
import ./places
import ./rooms

spec fn lists_all_stale(stale: Set<Id>, before: Scene, after: Scene) -> Bool {
  every room: Id {
    if after.is_room(room) and not stale.has(room) {
      rooms.has_same_contents_and_light(before, after, room)
    }
  }
}

pub proof fn misses_no_witness(
  before: Scene,
  after: Scene,
  character: Id,
  mind: Mind,
  stale: Set<Id>,
) {
  require mind.is_current(before, character), after.is_character(character)
  require rooms.keeps_objects(before, after), lists_all_stale(stale, before, after)
  require if after.room_around(:on(character)) is some(room) {
    not stale.has(room) and every far in stale { not laws.opens_onto(after, far, room) }
  }

  claim mind.is_current(after, character)

  places.doors_work_both_ways(after)
  rooms.stays_current(before, after, character, mind)
}

pub proof fn looks_far_enough(
  before: Scene,
  after: Scene,
  character: Id,
  mind: Mind,
  sight: Zone,
  stale: Set<Id>,
  id: Id,
) {
  require mind.is_current(before, character)
  require sight.is_for(after, character, :sight), sight.room is not none
  require lists_all_stale(stale, before, after)
  require every room: Id {
    if after.is_in(:on(id), room) { not needs_a_look(sight, stale, room) }
  }

  claim mind.has_taken_in(after, character, id)

  places.is_in_room_around(after, id)
  prove if laws.crosses_door(after, after.places[character], :sight, :on(id)) {
    after.room_around(:on(id)) is some(far) and sight.beyond.has(far)
  }

  places.notices_only_nearby(after, character, id)
  if sight.room is some(room) and not stale.has(room) {
    rooms.stays_taken_in(before, after, character, mind, id)
  }
}
