// Works out who can perceive a change, and which objects they have to look at again.

import ../proofs/informing
import ../proofs/rooms
import ./doors
import ./light { Lighting }
import ./memory { Mind }
import ./scene { Id, Scene }
import ./senses { Zone }

// Brings the lighting and the minds up to date, after a change to the contents of `touched_rooms`.
// A room is stale if it was touched, or if its light came or went. Only those in a stale room, or
// in a room that opens onto one, have anything new to perceive.
pub fn inform(
  edit minds: Map<Id, Mind>,
  edit lighting: Lighting,
  scene: Scene,
  before: ProofOnly<Scene>,
  touched_rooms: [Id],
) {
  proved require rooms.keeps_objects(before, scene), lighting.fits(before)
  proved require every room: Id {
    touched_rooms.has(room) or rooms.has_same_contents(before, scene, room)
  }

  proved require every character, mind in minds {
    scene.is_character(character) and mind.is_current(before, character)
  }

  claim lighting.fits(scene)
  claim every id: Id { minds.has(id) == (old minds).has(id) }
  claim every character, mind in minds { mind.is_current(scene, character) }
  claim every character, mind in minds {
    mind.follows_from((old minds)[character], scene, character)
  }

  earlier_lighting = replace(edit lighting, Lighting(scene))
  stale = lighting.changes_since(earlier_lighting).union(Set.of(touched_rooms))
  prove every room: Id {
    if scene.is_room(room) and not stale.has(room) {
      rooms.has_same_contents_and_light(before, scene, room)
    }
  } by {
    rooms.stays_lit_the_same(before, scene, earlier_lighting, lighting, room)
  }

  watching = stale.union(doors.rooms_beyond(scene, stale))
  prove every character, mind in minds {
    if not (scene.room_around(:on(character)) is some(room) and watching.has(room)) {
      mind.is_current(scene, character)
    }
  } by {
    informing.misses_no_witness(before, scene, character, mind, stale)
  }

  if not minds.any((character, _) => is_in_any(scene, character, watching)) { return }

  contents = Contents(scene, watching)
  for character, edit mind in minds {
    prove scene.is_character(character) and mind.is_current(before, character)
    if is_in_any(scene, character, watching) {
      sight = Zone(scene, lighting, character, :sight)
      prove every room: Id {
        if needs_a_look(sight, stale, room) { watching.has(room) }
      }

      ids = contents.of(rooms_to_look_at(sight, stale))
      prove every id: Id {
        if not ids.has(id) { mind.has_taken_in(scene, character, id) }
      } by {
        informing.looks_far_enough(before, scene, character, mind, sight, stale, id)
      }

      prove every id: Id { scene.has(id) or not ids.has(id) }
      mind.perceive(scene, character, sight, ids)
    }

    // Without this step, the proof takes a far longer search.
    prove mind.is_current(scene, character)
  }
}

fn is_in_any(scene: Scene, character: Id, some_rooms: Set<Id>) -> Bool {
  proved require scene.has(character)
  claim result == (scene.room_around(:on(character)) is some(room) and some_rooms.has(room))

  scene.room_of(character) is some(room) and some_rooms.has(room)
}

// If a witness's own room isn't stale, their view has changed only in the rooms that are.
fn rooms_to_look_at(sight: Zone, stale: Set<Id>) -> Set<Id> {
  proved require sight.room is not none
  claim every room: Id { result.has(room) == needs_a_look(sight, stale, room) }

  if sight.room is some(room) and stale.has(room) {
    sight.beyond.union(Set.of([room]))
  } else {
    sight.beyond.intersection(stale)
  }
}

pub spec fn needs_a_look(sight: Zone, stale: Set<Id>, room: Id) -> Bool {
  own = sight.room else return false
  (room == own or sight.beyond.has(room)) and (stale.has(own) or stale.has(room))
}

// The objects in each of some rooms, so that one scan of the world serves all the witnesses.
type Contents { by_room: Map<Id, List<Id>> }

spec fn Contents.lists(self, room: Id, id: Id) -> Bool {
  @by_room.get(room) is some(ids) and ids.has(id)
}

fn Contents.new(scene: Scene, wanted: Set<Id>) -> Contents {
  claim every room: Id {
    every id: Id {
      result.lists(room, id) == (wanted.has(room) and scene.is_in(:on(id), room))
    }
  }

  claim every room: Id {
    every id: Id {
      if result.lists(room, id) { scene.has(id) }
    }
  }

  var contents = Contents { by_room: Map() }
  for id in 0..scene.size() {
    invariant every room: Id {
      every done: Id {
        contents.lists(room, done)
          == (done < id and wanted.has(room) and scene.is_in(:on(done), room))
      }
    }

    match scene.site_at(:on(id)) {
      :nowhere => {}
      :room(room) => if wanted.has(room) { contents.add(room, id) }
      :doorway(a, b) => {
        if wanted.has(a) { contents.add(a, id) }
        if wanted.has(b) { contents.add(b, id) }
      }
    }
  }

  contents
}

fn Contents.add(edit self, room: Id, id: Id) { @by_room.get_or_insert(room, []).push(id) }

fn Contents.of(self, some_rooms: Set<Id>) -> List<Id> {
  claim every id: Id {
    result.has(id) == any room in some_rooms { @lists(room, id) }
  }

  var all = List<Id>()
  for room in some_rooms {
    if @by_room.get(room) is some(ids) { all.extend(ids) }
  }

  all
}
