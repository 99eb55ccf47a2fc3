// Works out who can perceive a change, and which objects they have to look at again.

import ../proofs/rooms
import ./doors
import ./light { Lighting }
import ./memory { Mind }
import ./scene { Id, Scene }
import ./senses { Zone }

// Brings the lighting and the minds up to date. Only those in a room that changed, or whose light
// did, or that opens onto such a room, have anything new to perceive.
pub fn inform(
  edit minds: Map<Id, Mind>,
  edit lighting: Lighting,
  scene: Scene,
  before: ProofOnly<Scene>,
  changed_rooms: [Id],
) {
  proved require before.size() == scene.size(), lighting.fits(before)
  proved require every room: Id {
    changed_rooms.has(room) or rooms.is_unchanged(before, scene, room)
  }

  proved require every character, mind in minds {
    scene.is_character(character) and mind.is_current(before, character)
  }

  claim lighting.fits(scene)
  claim every id: Id { minds.has(id) == (old minds).has(id) }
  claim every character, mind in minds { mind.is_current(scene, character) }
  claim every character, mind in minds {
    mind.follows_from((old minds)[character], scene, character)
  }

  earlier_lighting = replace(edit lighting, Lighting(scene))
  altered = lighting.changes_since(earlier_lighting).union(Set.of(changed_rooms))
  watching = altered.union(doors.rooms_beyond(scene, altered))
  if not minds.any(
    (character, _) => scene.room_of(character) is some(room) and watching.has(room)
  ) {
    return
  }

  contents = Contents(scene, watching)
  for character, edit mind in minds {
    prove scene.is_character(character) and mind.is_current(before, character)
    if scene.room_of(character) is some(room) and watching.has(room) {
      // If their own room is as it was, then so is their view of any other that hasn't altered.
      sight = Zone(scene, lighting, character, :sight)
      fresh = if altered.has(room) {
        sight.beyond.union(Set.of([room]))
      } else {
        sight.beyond.intersection(altered)
      }

      mind.perceive(scene, character, sight, contents.of(fresh))
    } else {
      proof rooms.stays_current(before, scene, character, mind)
    }

    // Without this step, the proof takes a far longer search.
    prove mind.is_current(scene, character)
  }
}

// The objects in each of some rooms, so that one scan of the world serves all the witnesses.
type Contents { by_room: Map<Id, List<Id>> }

spec fn Contents.lists(self, room: Id, id: Id) -> Bool {
  @by_room.get(room) is some(ids) and ids.has(id)
}

fn Contents.new(scene: Scene, wanted: Set<Id>) -> Contents {
  claim every room: Id {
    every id: Id {
      result.lists(room, id) == (wanted.has(room) and scene.is_in(:on(id), room))
    }
  }

  var contents = Contents { by_room: Map() }
  for id in 0..scene.size() {
    match scene.site_at(:on(id)) {
      :nowhere => {}
      :room(room) => if wanted.has(room) { contents.add(room, id) }
      :doorway(a, b) => {
        if wanted.has(a) { contents.add(a, id) }
        if wanted.has(b) { contents.add(b, id) }
      }
    }
  }

  contents
}

fn Contents.add(edit self, room: Id, id: Id) { @by_room.get_or_insert(room, []).push(id) }

fn Contents.of(self, some_rooms: Set<Id>) -> List<Id> {
  claim every id: Id {
    result.has(id) == any room in some_rooms { @lists(room, id) }
  }

  var all = List<Id>()
  for room in some_rooms {
    if @by_room.get(room) is some(ids) { all.extend(ids) }
  }

  all
}
