// Works out what a character can reach, and what's in the way of the rest.

import ./scene { Id, Place, Scene }

// What lies between a character and an object.
pub type Barrier =
  // Nothing is in the way.
  | clear
  // They're in different rooms, or one of them is offstage.
  | elsewhere
  // This is the first closed container on the way from the character to the object.
  | closed(Id)

// The part of a room that's open to a character. It's every place that has the same walls around
// it as they do.
pub type Zone { room: Id?, walls: Set<Id> }

// Returns the closed containers around a place, from the innermost out.
fn walls_around(scene: Scene, place: Place) -> Set<Id> {
  var walls = Set<Id>(), at = place
  while at.holder() is some(holder) {
    if at is :inside(_) and scene.closed.has(holder) { walls.add(holder) }
    at = scene.places[holder]
  }

  walls
}

pub fn Zone.new(scene: Scene, character: Id) -> Zone {
  place = scene.places[character]
  Zone { room: scene.room_at(place), walls: walls_around(scene, place) }
}

fn Zone.has_place(self, scene: Scene, place: Place) -> Bool {
  @room is not none and scene.room_at(place) == @room and walls_around(scene, place) == @walls
}

// A room or a closed container is also in the zone that it encloses, so someone who's shut in a
// chest can push the lid.
pub fn Zone.has_object(self, scene: Scene, id: Id) -> Bool {
  @has_place(scene, scene.places[id])
    or (scene.traits[id].kind.has_inside() and @has_place(scene, :inside(id)))
}

pub fn Zone.barrier(self, scene: Scene, target: Id) -> Barrier {
  if @room is none or scene.room_of(target) != @room { return :elsewhere }

  // The way leads out through the character's own walls, and then in through the target's.
  far_walls = walls_around(scene, scene.places[target])
  for wall in @walls {
    if wall != target and not far_walls.has(wall) { return :closed(wall) }
  }

  for wall in reverse far_walls.keys() {
    if not @walls.has(wall) { return :closed(wall) }
  }

  :clear
}
