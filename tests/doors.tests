// Doors and windows, among a lit hall and garden, and a dark cellar and vault.

import ../story { World }
import ../world/scene { Id, Place, Traits }
import ./house { add, cellar, hall }

const vault = 2
const garden = 3

fn four_rooms() -> World {
  var world = World()
  for name in ["hall", "cellar", "vault", "garden"] {
    _ = add(edit world, name, :offstage, Traits { kind: :room })
  }

  world.set_lit(hall, true)
  world.set_lit(garden, true)
  world
}

fn add_door(edit world: World, name: Str, a: Id, b: Id, is_closed: Bool = false) -> Id {
  door = add(edit world, name, :between(a, b), Traits { kind: :opaque_door })
  world.set_closed(door, is_closed)
  door
}

fn add_window(edit world: World, a: Id, b: Id) -> Id {
  window = add(edit world, "window", :between(a, b), Traits { kind: :transparent_door })
  world.set_closed(window, true)
  window
}

fn add_closed_box(edit world: World, name: Str, room: Id) -> Id {
  box = add(edit world, name, :inside(room), Traits { kind: :opaque_container })
  world.set_closed(box, true)
  box
}

fn add_character(edit world: World, name: Str, room: Id = hall) -> Id {
  add(edit world, name, :inside(room), Traits { kind: :character })
}

test "a door starts offstage and open, and closes as a container does" {
  var world = four_rooms()
  door = world.add(Traits { kind: each(:opaque_door, :transparent_door) })
  expect world.place(door) == :offstage and world.room(door) is none and not world.is_closed(door)
  world.set_closed(door, true)
  expect world.is_closed(door)
}

test "a door's rooms are given in either order, and reported lower first" {
  var world = four_rooms()
  oak = add_door(edit world, "oak door", garden, cellar)
  iron = add_door(edit world, "iron door", cellar, garden)
  expect world.place(each(oak, iron)) == :between(cellar, garden) and world.room(oak) == cellar

  place: Place = each(:between(cellar, garden), :between(garden, cellar))
  expect place.holder() == cellar and world.objects_at(place) == [oak, iron]
  expect world.objects_at(:inside(each(cellar, garden))).is_empty()
}

test "only a door goes between rooms, and it goes nowhere else and holds nothing" {
  var world = four_rooms()
  traits = Traits { kind: :opaque_door, is_supporter: true, is_wearable: true }
  door = add(edit world, "oak door", :between(hall, cellar), traits)
  chest = add_closed_box(edit world, "chest", hall)
  ann = add_character(edit world, "Ann")

  bad_places: List<Place> = [
    :inside(hall),
    :carried_by(ann),
    :worn_by(ann),
    :between(hall, hall),
    :between(hall, chest),
  ]

  for place in bad_places { expect world.move(door, place) fails :door_needs_two_rooms }
  expect world.move(door, :between(hall, 99)) fails :no_such_object
  expect world.move(chest, :between(hall, cellar)) fails :not_a_door
  expect world.move(chest, :on(door)) fails :not_a_supporter
  expect world.move(chest, :inside(door)) fails :not_a_container
  expect world.move(vault, :between(hall, cellar)) fails :room_cannot_move
  expect world.place(door) == :between(hall, cellar) and world.place(chest) == :inside(hall)
}

test "a bad id is refused on either side of a doorway" {
  var world = four_rooms()
  door = add_door(edit world, "oak door", hall, cellar)
  ann = add_character(edit world, "Ann")
  id = each(-1, 99, Int.min_value(), Int.max_value())
  place: Place = each(:between(hall, id), :between(id, hall))
  expect world.move(door, place) fails :no_such_object
  expect world.objects_at(place) fails :no_such_object
  expect world.reach_barrier_at(ann, place) fails :no_such_object
}

test "a door and its place are at hand in both of its rooms, and in no other" {
  var world = four_rooms()
  door = add_door(edit world, "oak door", hall, garden, is_closed: each(true, false))
  ann = add_character(edit world, "Ann", each(hall, garden))
  bob = add_character(edit world, "Bob", vault)
  expect world.sight_barrier(ann, door) == :clear and world.reach_barrier(ann, door) == :clear
  expect world.recall(ann, door) == :at(:between(hall, garden))
  expect world.sight_barrier(bob, door) == :elsewhere
    and world.reach_barrier(bob, door) == :elsewhere

  place: Place = each(:between(hall, garden), :between(garden, hall), :on(door), :inside(door))
  expect world.reach_barrier_at(ann, place) == :clear
  expect world.reach_barrier_at(bob, place) == :elsewhere
}

test "a doorway needs two rooms, but no door" {
  var world = four_rooms()
  ann = add_character(edit world, "Ann")
  expect world.reach_barrier_at(ann, :between(vault, hall)) == :clear
  expect world.reach_barrier_at(ann, :between(hall, each(hall, ann))) == :elsewhere
}

test "a closed container stands between its occupant and a door" {
  var world = four_rooms()
  door = add_door(edit world, "oak door", hall, garden)
  chest = add_closed_box(edit world, "chest", each(hall, garden))
  ann = add_character(edit world, "Ann", chest)
  world.set_lit(ann, true)
  expect world.sight_barrier(ann, door) == :closed(chest)
  expect world.reach_barrier(ann, door) == :closed(chest)
  expect world.reach_barrier_at(ann, :between(hall, garden)) == :closed(chest)
}

test "a door that's moved is missed from both sides, and isn't felt in the dark" {
  var world = four_rooms()
  door = add_door(edit world, "oak door", hall, garden, is_closed: true)
  ann = add_character(edit world, "Ann", each(hall, garden))
  bob = add_character(edit world, "Bob", each(cellar, vault))
  world.move(door, :between(vault, cellar))
  expect world.recall(ann, door) == :missing_from(:between(hall, garden))
  expect world.recall(bob, door) == :unknown and world.resolve(bob, "door") == :unknown

  world.set_lit(door, true)
  expect world.recall(bob, door) == :at(:between(cellar, vault))
}

test "light crosses one open or transparent door, but not a second" {
  var world = four_rooms()
  oak = add_door(edit world, "oak door", hall, cellar, is_closed: true)
  window = add_window(edit world, cellar, vault)
  ann = add_character(edit world, "Ann", cellar)
  bob = add_character(edit world, "Bob", vault)
  expect world.visible(each(ann, bob)).is_empty()

  world.set_closed(oak, false)
  expect world.has_seen(ann, window) and world.visible(bob).is_empty()
  world.set_lit(ann, true)
  expect world.has_seen(bob, window)
}

test "a closed opaque container keeps light from crossing a door, at either end" {
  var world = four_rooms()
  door = add_door(edit world, "oak door", cellar, vault)
  casket = add_closed_box(edit world, "casket", vault)
  lamp = add(edit world, "lamp", :inside(casket))
  world.set_lit(lamp, true)
  crate = add_closed_box(edit world, "crate", cellar)
  ann = add_character(edit world, "Ann", cellar)
  bob = add_character(edit world, "Bob", crate)
  expect world.visible(ann).is_empty()

  world.set_closed(casket, false)
  expect world.has_seen(ann, door) and world.visible(bob).is_empty()
}
