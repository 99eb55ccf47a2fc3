// Works out what a character can see or reach, and what's in the way of the rest.

import ../proofs/places
import ./doors
import ./laws
import ./light { Lighting }
import ./scene { Id, Place, Scene }

pub type Sense = sight | reach

// What lies between a character and an object or a place.
pub type Barrier =
  // Nothing is in the way.
  | clear
  // One of them is offstage, or they're in different rooms. Sight gets as far as a neighbor.
  | elsewhere
  // The character has no light, or the next room has none. This never blocks reach.
  | darkness
  // This is the first closed container or door on the way from the character.
  | closed(Id)

// The part of a room that's open to one of a character's senses. It's every place that has the
// same walls around it as they do. Sight may go on into the next rooms.
pub type Zone {
  sense: Sense,
  pub readonly room: Id?,
  walls: Set<Id>,
  // The neighbors that have light, and that the character has a view into.
  pub readonly beyond: Set<Id> = Set(),
  is_dark: Bool = false,
  origin: ProofOnly<Place>,
}

spec fn are_walls_around(walls: Set<Id>, scene: Scene, place: Place, sense: Sense) -> Bool {
  every id: Id {
    walls.has(id) == (laws.blocks(scene, id, sense) and laws.encloses(scene, id, place))
  }
}

spec fn lead_outward(walls: [Id], scene: Scene) -> Bool {
  every outer in 0..walls.size {
    every inner in 0..outer { scene.holds(walls[outer], :on(walls[inner])) }
  }
}

// Tests whether a zone has the rooms and the walls of the place that it was made for.
pub spec fn Zone.fits(self, scene: Scene) -> Bool {
  @room == scene.room_around(@origin)
    and are_walls_around(@walls, scene, @origin, @sense)
    and lead_outward(@walls.keys(), scene)
    and every far: Id {
      @beyond.has(far)
        == (@sense is :sight
          and @walls.is_empty()
          and @room is some(near)
          and laws.opens_onto(scene, near, far)
          and laws.has_light(scene, :inside(far)))
    }
}

// Tests whether a zone is just what one of a character's senses gets to now.
pub spec fn Zone.is_for(self, scene: Scene, character: Id, sense: Sense) -> Bool {
  scene.is_character(character)
    and @origin == scene.places[character]
    and @sense == sense
    and @fits(scene)
    and @is_dark == (sense is :sight and not laws.has_light(scene, @origin))
}

fn is_wall(scene: Scene, id: Id, sense: Sense) -> Bool {
  proved require scene.has(id)

  kind = scene.traits[id].kind
  (kind is :opaque_container or (kind is :transparent_container and sense is :reach))
    and scene.closed.has(id)
}

// Returns the containers around a place that block a sense, from the innermost out.
fn walls_around(scene: Scene, place: Place, sense: Sense) -> Set<Id> {
  proved require scene.has_place(place)
  claim are_walls_around(result, scene, place, sense)
  claim lead_outward(result.keys(), scene)
  claim terminates

  var walls = Set<Id>(), at = place
  while at.holder() is some(holder) {
    invariant every id: Id {
      (laws.blocks(scene, id, sense) and laws.encloses(scene, id, place))
        == (walls.has(id) or (laws.blocks(scene, id, sense) and laws.encloses(scene, id, at)))
    }

    invariant lead_outward(walls.keys(), scene)
    invariant every wall in walls {
      every outer: Id {
        if scene.holds(outer, at) { scene.holds(outer, :on(wall)) }
      }
    }

    decreases scene.depth(at)

    if at is :inside(_) and is_wall(scene, holder, sense) { walls.add(holder) }
    at = scene.places[holder]
  }

  walls
}

// Tests whether no closed opaque container is around a place.
pub fn is_exposed(scene: Scene, place: Place) -> Bool {
  proved require scene.has_place(place)
  claim result != laws.is_shut_in(scene, place)

  walls_around(scene, place, :sight).is_empty()
}

pub fn Zone.new(scene: Scene, lighting: Lighting, character: Id, sense: Sense) -> Zone {
  proved require scene.has(character), scene.is_character(character), lighting.fits(scene)
  claim result.is_for(scene, character, sense)

  place = scene.places[character]
  var zone = Zone {
    sense,
    room: scene.room_at(place),
    walls: walls_around(scene, place, sense),
    origin: proof_only(place),
  }

  if sense is :reach { return zone }
  if zone.room is some(room) and zone.walls.is_empty() {
    beyond = doors.rooms_beyond(scene, Set.of([room]))
    if not beyond.is_empty() {
      proof places.shares_light(scene, place, room)
      zone.beyond = beyond.intersection(lighting.lit_rooms)
      zone.is_dark = not lighting.lit_rooms.has(room)
      return zone
    }
  }

  // Light goes wherever sight does, so a zone is lit all over or not at all.
  zone.is_dark = not scene.lit.any(light => zone.has_object(scene, light))
  zone
}

pub fn Zone.shares_room(self, scene: Scene, place: Place) -> Bool {
  proved require scene.has_place(place)
  claim if @fits(scene) { result == laws.share_room(scene, @origin, place) }

  @room is some(room) and scene.site_at(place).is_in(room)
}

pub fn Zone.has_place(self, scene: Scene, place: Place) -> Bool {
  proved require scene.has_place(place)
  claim if @fits(scene) {
    result
      == (not @is_dark
        and (laws.has_way_between(scene, @origin, @sense, place)
          or laws.crosses_door(scene, @origin, @sense, place)))
  }

  room = @room else return false
  if @is_dark { return false }
  site = scene.site_at(place)
  proof places.doors_work_both_ways(scene)
  if site.is_in(room) {
    prove if @fits(scene) { not laws.crosses_door(scene, @origin, @sense, place) }
    return walls_around(scene, place, @sense) == @walls
  }

  prove if @fits(scene) and @sense is :sight {
    @walls.is_empty() != laws.is_shut_in(scene, @origin)
  }

  site is :room(far) and @beyond.has(far) and is_exposed(scene, place)
}

// A room or a closed container is also in the zone that it encloses, so someone who's shut in a
// chest can push the lid.
pub fn Zone.has_object(self, scene: Scene, id: Id) -> Bool {
  proved require scene.has(id)
  claim if @fits(scene) {
    result
      == (not @is_dark
        and (laws.has_way_to(scene, @origin, @sense, id)
          or laws.crosses_door(scene, @origin, @sense, :on(id))))
  }

  proof places.shows_through_door(scene, @origin, id)
  @has_place(scene, scene.places[id])
    or (scene.traits[id].kind.has_inside() and @has_place(scene, :inside(id)))
}

pub fn Zone.barrier(self, scene: Scene, target: Id) -> Barrier {
  proved require scene.has(target)
  claim every character: Id {
    if @is_for(scene, character, @sense) { laws.explains(scene, result, character, @sense, target) }
  }

  if @sense is :sight and @barrier_next_door(scene, :on(target)) is some(barrier) { return barrier }

  // It's enough to get to the side of the target that faces the character.
  @barrier_at(scene, if @walls.has(target) { :inside(target) } else { :on(target) })
}

// Returns what hides a place in a neighbor, or none if it isn't in one.
fn Zone.barrier_next_door(self, scene: Scene, place: Place) -> Barrier? {
  proved require scene.has_place(place), @sense is :sight
  claim if @fits(scene) {
    (result is not none) == laws.is_next_door(scene, @origin, place)
  }

  claim if @fits(scene) and result is some(barrier) {
    if @is_dark {
      barrier is :darkness
    } else {
      laws.explains_next_door(scene, barrier, @origin, place)
    }
  }

  near = try @room
  :room(far) = scene.site_at(place) else return none
  door = try doors.first_between(scene, near, far)
  if @is_dark { return :darkness }
  proof places.no_wall_spans_rooms(scene, @origin, place)
  prove near != far and scene.room_around(place) == far
  prove if @fits(scene) { @walls.is_empty() != laws.is_shut_in(scene, @origin) }
  if not @walls.is_empty() or @beyond.has(far) { return @first_wall(scene, place) }
  if doors.rooms_beyond(scene, Set.of([near])).has(far) { :darkness } else { :closed(door) }
}

// This stays within the character's room.
pub fn Zone.barrier_at(self, scene: Scene, place: Place) -> Barrier {
  proved require scene.has_place(place)
  claim if @fits(scene) {
    match result {
      :clear => not @is_dark and laws.has_way_between(scene, @origin, @sense, place)
      :elsewhere => not laws.share_room(scene, @origin, place)
      :darkness => laws.share_room(scene, @origin, place) and @is_dark
      :closed(wall) => laws.share_room(scene, @origin, place)
        and not @is_dark
        and laws.is_first_wall_between(scene, wall, @sense, @origin, place)
    }
  }

  if not @shares_room(scene, place) { return :elsewhere }
  if @is_dark { :darkness } else { @first_wall(scene, place) }
}

fn Zone.first_wall(self, scene: Scene, place: Place) -> Barrier {
  proved require scene.has_place(place)
  claim if @fits(scene) {
    match result {
      :clear => every wall: Id { not laws.separates(scene, wall, @sense, @origin, place) }
      :closed(wall) => laws.is_first_wall_between(scene, wall, @sense, @origin, place)
      :elsewhere | :darkness => false
    }
  }

  // The way leads out through the character's own walls, and then in through the place's.
  far_walls = walls_around(scene, place, @sense)
  for wall in @walls {
    if not far_walls.has(wall) { return :closed(wall) }
  }

  for wall in reverse far_walls.keys() {
    if not @walls.has(wall) { return :closed(wall) }
  }

  :clear
}

// Even in the dark, a character who's in play feels what they directly carry and wear.
pub fn feels_place(scene: Scene, character: Id, place: Place) -> Bool {
  proved require scene.has(character)

  (place == :carried_by(character) or place == :worn_by(character))
    and scene.room_of(character) is not none
}

// They also feel where they are themselves.
pub fn feels_object(scene: Scene, character: Id, id: Id) -> Bool {
  proved require scene.has(character), scene.has(id)
  claim if result { laws.locates(scene, character, id) }

  if id == character { return scene.room_of(character) is not none }
  feels_place(scene, character, scene.places[id])
}

// They feel what directly holds them too, but unlike the rest, that doesn't tell them where it is.
pub fn feels_holder(scene: Scene, character: Id, id: Id) -> Bool {
  proved require scene.has(character)

  scene.places[character].holder() == id and scene.room_of(character) is not none
}
