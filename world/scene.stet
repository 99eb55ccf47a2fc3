// The true state of a world: which objects there are, and where each one is.

// An object's number. The first to be added is 0, the next is 1, and so on.
pub type Id = Int

pub type Kind =
  | thing
  | opaque_container
  | transparent_container
  | room
  | character
  | opaque_door
  // This also serves as a window.
  | transparent_door

pub fn Kind.is_door(self) -> Bool { self is :opaque_door | :transparent_door }

pub fn Kind.is_container(self) -> Bool { self is :opaque_container | :transparent_container }

pub fn Kind.has_inside(self) -> Bool { self is :room or @is_container() }

pub fn Kind.can_close(self) -> Bool { @is_container() or @is_door() }

// What an object is, which never changes.
pub data Traits {
  kind: Kind,
  // Things can be put on it, unless it's a door.
  is_supporter: Bool = false,
  // A character can wear it.
  is_wearable: Bool = false,
}

// Where an object is. One that's offstage is out of play, along with all that it holds. Nothing
// holds a room, so a room's own place is always offstage, though it's in play.
pub type Place =
  | offstage
  | inside(Id)
  | on(Id)
  | carried_by(Id)
  | worn_by(Id)
  // A door's two rooms. Either order means the same, and the lower id is reported first.
  | between(Id, Id)

// Why a call was refused.
pub type Refusal =
  | no_such_object
  | not_a_container
  | not_a_supporter
  | not_a_character
  | not_wearable
  | room_cannot_move
  | would_hold_itself
  | not_utf8
  // Only a door can go between rooms.
  | not_a_door
  // A door can only go between two different rooms, or offstage.
  | door_needs_two_rooms

// Returns the object that a place is in, on or held by. Between two rooms, that's the lower id.
export fn Place.holder(self) -> Id? {
  claim every id: Id {
    (result == id)
      == (self == :inside(id)
        or self == :on(id)
        or self == :carried_by(id)
        or self == :worn_by(id)
        or (self is :between(a, b) and id == if a < b { a } else { b }))
  }

  match self {
    :offstage => none
    :inside(id) | :on(id) | :carried_by(id) | :worn_by(id) => id
    :between(a, b) => min(a, b)
  }
}

// Returns a place as it's stored and reported.
pub fn Place.normalized(self) -> Place {
  claim result == if self is :between(a, b) and b < a { :between(b, a) } else { self }

  if self is :between(a, b) { :between(min(a, b), max(a, b)) } else { self }
}

// An object's place is stored once, and no holder lists its contents, so nothing can be in two
// places.
pub type Scene {
  pub readonly traits: List<Traits> = [],
  pub readonly places: List<Place> = [],
  pub readonly closed: Set<Id> = Set(),
  // The objects that give light.
  pub readonly lit: Set<Id> = Set(),
  // Every door, so that finding a room's doors doesn't take a scan of all the objects.
  pub readonly doors: Set<Id> = Set(),
  ranks: ProofOnly<List<Rank>> = proof_only([]),
} where traits.size == places.size
  claim @ranks.size == @places.size
  claim every id, place in @places { suits(@traits, id, place) }
  // Each object ranks above its holder, so holders can't form a circle.
  claim every id, place in @places {
    if place.holder() is some(holder) { @ranks[holder].value < @ranks[id].value }
  }
  claim every rank in @ranks { rank.value >= 0 }
  claim every id in @closed { 0 <= id < @traits.size and @traits[id].kind.can_close() }
  claim every id: Id {
    @doors.has(id) == (0 <= id < @traits.size and @traits[id].kind.is_door())
  }
  claim every id in @lit { 0 <= id < @traits.size }

spec data Rank { value: Int }

// Tests whether an object and its holder exist, and are of the right kinds for a place.
pub spec fn suits(traits: [Traits], id: Id, place: Place) -> Bool {
  object = traits.get(id) else return false
  holder_id = place.holder() else return true
  holder = traits.get(holder_id) else return false
  is_door = object.kind is :opaque_door | :transparent_door
  object.kind is not :room and is_door == (place is :between(_, _)) and match place {
    :offstage => true
    :inside(_) => holder.kind is :room | :opaque_container | :transparent_container
    :on(_) => holder.is_supporter and holder.kind is not :opaque_door | :transparent_door
    :carried_by(_) => holder.kind is :character
    :worn_by(_) => holder.kind is :character and object.is_wearable
    :between(a, b) => a < b and holder.kind is :room and traits.get(b)?.kind == :room
  }
}

// This gets smaller with each step outward from a place.
pub spec fn Scene.depth(self, place: Place) -> Int {
  claim result >= 0

  if place.holder() is some(holder) and @has(holder) { @ranks[holder].value + 1 } else { 0 }
}

// Tests whether a place is in, on or held by an object, at any depth.
pub spec fn Scene.holds(self, id: Id, place: Place) -> Bool {
  decreases @depth(place)
  claim if result { @has(id) and @depth(@places[id]) < @depth(place) }

  holder = place.holder() else return false
  @has(holder) and (holder == id or @holds(id, @places[holder]))
}

pub spec fn Scene.room_around(self, place: Place) -> Id? {
  decreases @depth(place)
  claim if result is some(room) { @has(room) }
  claim every id, traits in @traits {
    (result == id) == (traits.kind is :room and @holds(id, place))
  }

  holder = try place.holder()
  traits = try @traits.get(holder)
  if traits.kind is :room { holder } else { @room_around(@places[holder]) }
}

// If a place is between rooms, or on a door that is, returns the two.
pub spec fn Scene.sides_of(self, place: Place) -> (Id, Id)? {
  if place is :between(a, b) { return (a, b) }
  holder = try place.holder()
  if @places.get(holder) is some(:between(a, b)) { (a, b) } else { none }
}

// Tests whether a place is in a room, at any depth. A doorway is in both of its rooms.
pub spec fn Scene.is_in(self, place: Place, room: Id) -> Bool {
  (a, b) = @sides_of(place) else return @room_around(place) == room
  a != b and @is_room(a) and @is_room(b) and (room == a or room == b)
}

pub proof fn nothing_holds_itself(scene: Scene) {
  claim every id, place in scene.places { not scene.holds(id, place) }
}

pub fn Scene.new() -> Scene { Scene {} }

pub fn Scene.size(self) -> Size {
  claim result == @traits.size

  @places.size
}

pub fn Scene.has(self, id: Id) -> Bool {
  // Most of the claims use this too, so a slip here would change them along with the code.
  claim result == (@traits.get(id) is not none)

  0 <= id < @places.size
}

pub spec fn Scene.has_place(self, place: Place) -> Bool {
  if place is :between(a, b) { return @has(a) and @has(b) }
  if place.holder() is some(holder) { @has(holder) } else { true }
}

pub fn Scene.check_id(self, id: Id) fails Refusal {
  if not @has(id) { fail :no_such_object }
}

pub fn Scene.check_place(self, place: Place) fails Refusal {
  if place.holder() is some(holder) { @check_id(holder) }
  if place is :between(a, b) { @check_id(max(a, b)) }
}

fn Scene.are_two_rooms(self, a: Id, b: Id) -> Bool {
  proved require @has(a), @has(b)

  a != b and @traits[a].kind is :room and @traits[b].kind is :room
}

pub spec fn Scene.is_room(self, id: Id) -> Bool { @has(id) and @traits[id].kind is :room }

pub spec fn Scene.is_character(self, id: Id) -> Bool { @has(id) and @traits[id].kind is :character }

pub fn Scene.check_character(self, id: Id) fails Refusal {
  @check_id(id)
  if @traits[id].kind is not :character { fail :not_a_character }
}

// Returns the room that a place is in, or none if it's out of play.
pub fn Scene.room_at(self, place: Place) -> Id? {
  proved require @has_place(place)
  claim result == @room_around(place)
  claim terminates

  var holder = try place.holder()
  while @traits[holder].kind is not :room {
    invariant @room_around(:on(holder)) == @room_around(place)
    decreases @depth(@places[holder])

    holder = try @places[holder].holder()
  }

  holder
}

pub fn Scene.room_of(self, id: Id) -> Id? {
  proved require @has(id)

  if @traits[id].kind is :room { id } else { @room_at(@places[id]) }
}

// Which rooms a place is in.
pub type Site = nowhere | room(Id) | doorway(Id, Id)

pub fn Scene.site_at(self, place: Place) -> Site {
  proved require @has_place(place)
  claim every room: Id { result.is_in(room) == @is_in(place, room) }
  claim if result is :room(room) { @sides_of(place) is none and @room_around(place) == room }
  claim if result is :doorway(_, _) { @sides_of(place) is not none }

  if place is :between(a, b) {
    return if @are_two_rooms(a, b) { :doorway(a, b) } else { :nowhere }
  }

  if place.holder() is some(door) and @places[door] is :between(a, b) { return :doorway(a, b) }
  if @room_at(place) is some(room) { :room(room) } else { :nowhere }
}

pub fn Site.is_in(self, room: Id) -> Bool {
  match self {
    :nowhere => false
    :room(only) => room == only
    :doorway(a, b) => room == a or room == b
  }
}

// Lists the rooms that an object is in. A door has two, and a room is in itself.
pub fn Scene.rooms_of(self, id: Id) -> List<Id> {
  proved require @has(id)
  claim every room: Id { result.has(room) == @is_in(:on(id), room) }

  match @site_at(:on(id)) {
    :nowhere => []
    :room(room) => [room]
    :doorway(a, b) => [a, b]
  }
}

pub fn Scene.ids(self) -> List<Id> {
  claim every id: Id { result.has(id) == @has(id) }
  claim every at, id in result { id == at }

  List.filled_by(@size(), id => id)
}

pub fn Scene.add(edit self, traits: Traits) -> Id {
  if traits.kind.is_door() { @doors.add(@places.size) }
  @traits.push(traits)
  @places.push(:offstage)
  @ranks = proof_only(@ranks + [Rank { value: 0 }])
  @places.size - 1
}

// Tests whether `inner` is `outer`, or is in, on or held by it at any depth.
fn Scene.moves_with(self, inner: Id, outer: Id) -> Bool {
  proved require @has(inner)
  claim result == (inner == outer or @holds(outer, @places[inner]))
  claim terminates

  var at = inner
  while at != outer {
    invariant @holds(outer, :on(at)) == @holds(outer, :on(inner))
    decreases @depth(@places[at])

    at = @places[at].holder() else return false
  }

  true
}

pub spec fn Scene.can_move(self, id: Id, place: Place) -> Bool {
  suits(@traits, id, place.normalized()) and @traits[id].kind is not :room and not @holds(id, place)
}

// Returns the reason that an object can't go to a place, if there is one.
fn Scene.move_refusal(self, id: Id, place: Place) -> Refusal? {
  if not @has(id) { return :no_such_object }
  if @traits[id].kind is :room { return :room_cannot_move }
  holder = try place.holder()
  Traits { kind, is_supporter, .. } = @traits.get(holder) else return :no_such_object

  match place {
    :between(a, b) if not (@has(a) and @has(b)) => :no_such_object
    :between(_, _) if not @traits[id].kind.is_door() => :not_a_door
    :between(a, b) if @are_two_rooms(a, b) => none
    _ if @traits[id].kind.is_door() => :door_needs_two_rooms
    :inside(_) if not kind.has_inside() => :not_a_container
    :on(_) if not is_supporter or kind.is_door() => :not_a_supporter
    :carried_by(_) | :worn_by(_) if kind is not :character => :not_a_character
    :worn_by(_) if not @traits[id].is_wearable => :not_wearable
    else => if @moves_with(holder, id) { :would_hold_itself } else { none }
  }
}

pub fn Scene.move(edit self, id: Id, place: Place) fails Refusal {
  claim succeeds == (old self).can_move(id, place)
  claim if succeeds {
    @places == (old @places).with_item_at(id, place.normalized())
  } else {
    identical(self, old self)
  }

  if @move_refusal(id, place) is some(refusal) { fail refusal }

  // All that moves is raised above its new holder.
  spec raised = range_list(0, @size()).map(other => Rank {
    value: @ranks[other].value + if @holds(id, :on(other)) { @depth(place) } else { 0 },
  })

  @places[id] = place.normalized()
  @ranks = proof_only(raised)
}

pub fn Scene.set_closed(edit self, id: Id, is_closed: Bool) fails Refusal {
  @check_id(id)
  if not @traits[id].kind.can_close() { fail :not_a_container }
  if is_closed { @closed.add(id) } else { @closed.swap_remove(id) }
}

pub fn Scene.set_lit(edit self, id: Id, is_lit: Bool) fails Refusal {
  @check_id(id)
  if is_lit { @lit.add(id) } else { @lit.swap_remove(id) }
}
