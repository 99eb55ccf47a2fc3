// The true state of a world: which objects there are, and where each one is.

// An object's number. The first to be added is 0, the next is 1, and so on.
pub type Id = Int

pub type Kind = thing | opaque_container | transparent_container | room | character

pub fn Kind.is_container(self) -> Bool { self is :opaque_container | :transparent_container }

pub fn Kind.has_inside(self) -> Bool { self is :room or @is_container() }

// What an object is, which never changes.
pub data Traits {
  kind: Kind,
  // Things can be put on it.
  is_supporter: Bool = false,
  // A character can wear it.
  is_wearable: Bool = false,
}

// Where an object is. One that's offstage is out of play, along with all that it holds. Nothing
// holds a room, so a room's own place is always offstage, though it's in play.
pub type Place = offstage | inside(Id) | on(Id) | carried_by(Id) | worn_by(Id)

// Why a call was refused.
pub type Refusal =
  | no_such_object
  | not_a_container
  | not_a_supporter
  | not_a_character
  | not_wearable
  | room_cannot_move
  | would_hold_itself
  | not_utf8

// Returns the object that a place is in, on or held by.
export fn Place.holder(self) -> Id? {
  match self {
    :offstage => none
    :inside(id) | :on(id) | :carried_by(id) | :worn_by(id) => id
  }
}

// An object's place is stored once, and no holder lists its contents, so nothing can be in two
// places.
pub type Scene {
  pub readonly traits: List<Traits> = [],
  pub readonly places: List<Place> = [],
  pub readonly closed: Set<Id> = Set(),
  // The objects that give light.
  pub readonly lit: Set<Id> = Set(),
} where traits.size == places.size

pub fn Scene.new() -> Scene { Scene {} }

pub fn Scene.size(self) -> Size { @places.size }

pub fn Scene.has(self, id: Id) -> Bool { 0 <= id < @places.size }

pub fn Scene.check_id(self, id: Id) fails Refusal {
  if not @has(id) { fail :no_such_object }
}

pub fn Scene.check_character(self, id: Id) fails Refusal {
  @check_id(id)
  if @traits[id].kind is not :character { fail :not_a_character }
}

// Returns the room that a place is in, or none if it's out of play.
pub fn Scene.room_at(self, place: Place) -> Id? {
  var holder = try place.holder()
  while @traits[holder].kind is not :room { holder = try @places[holder].holder() }
  holder
}

pub fn Scene.room_of(self, id: Id) -> Id? {
  if @traits[id].kind is :room { id } else { @room_at(@places[id]) }
}

// Returns the ids that pass a test, in order.
pub fn Scene.ids_where(self, is_wanted: fn(Id) -> Bool) -> List<Id> {
  var ids = List<Id>()
  for id in 0..@size() {
    if is_wanted(id) { ids.push(id) }
  }

  ids
}

pub fn Scene.add(edit self, traits: Traits) -> Id {
  @traits.push(traits)
  @places.push(:offstage)
  @places.size - 1
}

// Tests whether `inner` is `outer`, or is in, on or held by it at any depth.
fn Scene.moves_with(self, inner: Id, outer: Id) -> Bool {
  var at = inner
  while at != outer { at = @places[at].holder() else return false }

  true
}

// Returns the reason that an object can't go to a place, if there is one.
pub fn Scene.move_refusal(self, id: Id, place: Place) -> Refusal? {
  if not @has(id) { return :no_such_object }
  if @traits[id].kind is :room { return :room_cannot_move }
  holder = try place.holder()
  Traits { kind, is_supporter, .. } = @traits.get(holder) else return :no_such_object

  match place {
    :inside(_) if not kind.has_inside() => :not_a_container
    :on(_) if not is_supporter => :not_a_supporter
    :carried_by(_) | :worn_by(_) if kind is not :character => :not_a_character
    :worn_by(_) if not @traits[id].is_wearable => :not_wearable
    else => if @moves_with(holder, id) { :would_hold_itself } else { none }
  }
}

pub fn Scene.move(edit self, id: Id, place: Place) fails Refusal {
  if @move_refusal(id, place) is some(refusal) { fail refusal }
  @places[id] = place
}

pub fn Scene.set_closed(edit self, id: Id, is_closed: Bool) fails Refusal {
  @check_id(id)
  if not @traits[id].kind.is_container() { fail :not_a_container }
  if is_closed { @closed.add(id) } else { @closed.swap_remove(id) }
}

pub fn Scene.set_lit(edit self, id: Id, is_lit: Bool) fails Refusal {
  @check_id(id)
  if is_lit { @lit.add(id) } else { @lit.swap_remove(id) }
}
