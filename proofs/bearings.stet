// Shows that a change which shows a character nothing new doesn't tell them which room they're in.

import ../world/laws { can_tell_room, has_light, is_shut_in, locates, shows_nothing_new }
import ../world/scene { Id, Place, Scene }
import ./places
import ./rooms

// Someone who sees their room can locate each holder between them and it.
proof fn same_room_around(before: Scene, after: Scene, character: Id, room: Id, place: Place) {
  require rooms.keeps_objects(before, after), shows_nothing_new(before, after, character)
  require after.is_character(character), after.room_around(after.places[character]) == room
  require has_light(after, after.places[character]), not is_shut_in(after, after.places[character])
  require before.has_place(place), after.room_around(place) == room, not is_shut_in(after, place)
  decreases after.depth(place)
  claim before.room_around(place) == room

  if place.holder() is some(holder) and holder != room {
    prove not is_shut_in(after, after.places[holder])
    places.goes_with_place(after, holder)
    prove locates(after, character, holder)
    same_room_around(before, after, character, room, after.places[holder])
  }
}

pub proof fn could_tell_room_before(before: Scene, after: Scene, character: Id, room: Id) {
  require rooms.keeps_objects(before, after), shows_nothing_new(before, after, character)
  require before.is_character(character), can_tell_room(after, character, room)
  claim can_tell_room(before, character, room)

  here = after.places[character]
  prove locates(after, character, character)
  if here != :inside(room) {
    prove not is_shut_in(after, here)
    same_room_around(before, after, character, room, here)
  }
}
