// Doors and windows: where they go, and what passes through them.

import ../story { World }
import ../world/scene { Id, Place, Traits }
import ./helpers {
  add, add_character, add_container, add_door, add_supporter, add_window, cellar, empty_rooms,
  garden, hall, vault,
}

test "a door starts offstage and open, and closes as a container does" {
  var world = empty_rooms()
  door = world.add(Traits { kind: each(:opaque_door, :transparent_door) })
  expect world.place(door) == :offstage and world.room(door) is none and not world.is_closed(door)
  world.set_closed(door, true)
  expect world.is_closed(door)
}

test "a door's rooms are given in either order, and reported lower first" {
  var world = empty_rooms()
  oak = add_door(edit world, "oak door", cellar, garden)
  iron = add_door(edit world, "iron door", garden, cellar)
  expect world.place(each(oak, iron)) == :between(garden, cellar) and world.room(oak) == garden

  place: Place = each(:between(garden, cellar), :between(cellar, garden))
  expect place.holder() == garden and world.objects_at(place) == [oak, iron]
  expect world.objects_at(:inside(each(garden, cellar))).is_empty()
}

test "only a door goes between rooms, and it goes nowhere else and holds nothing" {
  var world = empty_rooms()
  traits = Traits { kind: :opaque_door, is_supporter: true, is_wearable: true }
  door = add(edit world, "oak door", :between(hall, cellar), traits)
  chest = add_container(edit world, "chest", is_closed: true)
  ann = add_character(edit world, "Ann")

  bad_places: List<Place> = [
    :inside(hall),
    :carried_by(ann),
    :worn_by(ann),
    :between(hall, hall),
    :between(hall, chest),
  ]

  for place in bad_places { expect world.move(door, place) fails :door_needs_two_rooms }
  expect world.move(door, :between(hall, 99)) fails :no_such_object
  expect world.move(chest, :between(hall, cellar)) fails :not_a_door
  expect world.move(chest, :on(door)) fails :not_a_supporter
  expect world.move(chest, :inside(door)) fails :not_a_container
  expect world.move(vault, :between(hall, cellar)) fails :room_cannot_move
  expect world.place(door) == :between(hall, cellar) and world.place(chest) == :inside(hall)
}

test "a bad id is refused on either side of a doorway" {
  var world = empty_rooms()
  door = add_door(edit world, "oak door", hall, cellar)
  ann = add_character(edit world, "Ann")
  id = each(-1, 99, Int.min_value(), Int.max_value())
  place: Place = each(:between(hall, id), :between(id, hall))
  expect world.move(door, place) fails :no_such_object
  expect world.objects_at(place) fails :no_such_object
  expect world.reach_barrier_at(ann, place) fails :no_such_object
}

test "a door and its place are at hand in both of its rooms, and in no other" {
  var world = empty_rooms()
  door = add_door(edit world, "oak door", hall, garden, is_closed: each(true, false))
  ann = add_character(edit world, "Ann", :inside(each(hall, garden)))
  bob = add_character(edit world, "Bob", :inside(vault))
  expect world.sight_barrier(ann, door) == :clear and world.reach_barrier(ann, door) == :clear
  expect world.recall(ann, door) == :at(:between(hall, garden))
  expect world.sight_barrier(bob, door) == :elsewhere
    and world.reach_barrier(bob, door) == :elsewhere

  place: Place = each(:between(hall, garden), :between(garden, hall), :on(door), :inside(door))
  expect world.reach_barrier_at(ann, place) == :clear
  expect world.reach_barrier_at(bob, place) == :elsewhere
}

test "a doorway needs two rooms, but no door" {
  var world = empty_rooms()
  ann = add_character(edit world, "Ann")
  expect world.reach_barrier_at(ann, :between(vault, hall)) == :clear
  expect world.reach_barrier_at(ann, :between(hall, each(hall, ann))) == :elsewhere
}

test "a closed container stands between its occupant and a door" {
  var world = empty_rooms()
  door = add_door(edit world, "oak door", hall, garden)
  chest = add_container(edit world, "chest", :inside(each(hall, garden)), is_closed: true)
  ann = add_character(edit world, "Ann", :inside(chest))
  world.set_lit(ann, true)
  expect world.sight_barrier(ann, door) == :closed(chest)
  expect world.reach_barrier(ann, door) == :closed(chest)
  expect world.reach_barrier_at(ann, :between(hall, garden)) == :closed(chest)
}

test "a door that's moved is missed from both sides, and isn't felt in the dark" {
  var world = empty_rooms()
  door = add_door(edit world, "oak door", hall, garden, is_closed: true)
  ann = add_character(edit world, "Ann", :inside(each(hall, garden)))
  bob = add_character(edit world, "Bob", :inside(each(cellar, vault)))
  world.move(door, :between(vault, cellar))
  expect world.recall(ann, door) == :missing_from(:between(hall, garden))
  expect world.recall(bob, door) == :unknown and world.resolve(bob, "door") == :unknown

  world.set_lit(door, true)
  expect world.recall(bob, door) == :at(:between(cellar, vault))
}

test "light crosses one open or transparent door, but not a second" {
  var world = empty_rooms()
  oak = add_door(edit world, "oak door", hall, cellar, is_closed: true)
  window = add_window(edit world, cellar, vault)
  ann = add_character(edit world, "Ann", :inside(cellar))
  bob = add_character(edit world, "Bob", :inside(vault))
  expect world.visible(each(ann, bob)).is_empty()

  world.set_closed(oak, false)
  expect world.has_seen(ann, window) and world.visible(bob).is_empty()
  world.set_lit(ann, true)
  expect world.has_seen(bob, window)
}

test "a closed opaque container keeps light from crossing a door, at either end" {
  var world = empty_rooms()
  door = add_door(edit world, "oak door", cellar, vault)
  casket = add_container(edit world, "casket", :inside(vault), is_closed: true)
  lamp = add(edit world, "lamp", :inside(casket))
  world.set_lit(lamp, true)
  crate = add_container(edit world, "crate", :inside(cellar), is_closed: true)
  ann = add_character(edit world, "Ann", :inside(cellar))
  bob = add_character(edit world, "Bob", :inside(crate))
  expect world.visible(ann).is_empty()

  world.set_closed(casket, false)
  expect world.has_seen(ann, door) and world.visible(bob).is_empty()
}

test "an open door shows the next room, but puts nothing there in reach" {
  var world = empty_rooms()
  door = add_door(edit world, "oak door", cellar, hall, is_closed: true)
  barrel = add(edit world, "barrel", :inside(cellar))
  bob = add_character(edit world, "Bob", :inside(cellar))
  ann = add_character(edit world, "Ann")
  expect world.place(door) == :between(hall, cellar) and world.room(door) == hall
  expect world.recall(ann, door) == :at(:between(hall, cellar))
  expect world.reach_barrier(each(ann, bob), door) == :clear and world.visible(bob).is_empty()
  expect world.sight_barrier(ann, barrel) == :closed(door)
  expect world.resolve(ann, "barrel") == :unknown

  world.set_closed(door, false)
  expect world.visible(each(ann, bob)) == [hall, cellar, door, barrel, bob, ann]
  expect world.resolve(ann, "barrel") == :present(barrel)
  expect world.reach_barrier(ann, barrel) == :elsewhere
  expect world.reach_barrier_at(ann, :inside(cellar)) == :elsewhere

  world.set_closed(door, true)
  expect world.resolve(ann, "barrel") == :remembered(barrel)
}

test "a theft is watched through a window" {
  var world = empty_rooms()
  _ = add_window(edit world, hall, garden)
  bench = add_supporter(edit world, "bench", :inside(garden))
  key = add(edit world, "key", :on(bench))
  chest = add_container(edit world, "chest", :inside(garden), is_closed: true)
  coin = add(edit world, "coin", :inside(chest))
  ann = add_character(edit world, "Ann")
  expect world.recall(ann, key) == :at(:on(bench)) and world.reach_barrier(ann, key) == :elsewhere
  expect world.sight_barrier(ann, coin) == :closed(chest)

  world.move(key, :inside(chest))
  expect world.recall(ann, key) == :missing_from(:on(bench))
  world.set_closed(chest, false)
  expect world.recall(ann, each(key, coin)) == :at(:inside(chest))
}

data Passage { oak: Id, iron: Id, barrel: Id, casket: Id, ring: Id }

// Open doors lead from the hall through the cellar to the vault.
fn add_passage(edit world: World) -> Passage {
  oak = add_door(edit world, "oak door", hall, cellar)
  iron = add_door(edit world, "iron door", cellar, vault)
  barrel = add(edit world, "barrel", :inside(cellar))
  casket = add_container(edit world, "casket", :inside(vault), is_closed: true)
  Passage { oak, iron, barrel, casket, ring: add(edit world, "ring", :inside(casket)) }
}

test "sight doesn't cross a second door" {
  var world = empty_rooms()
  Passage { oak, iron, barrel, casket, ring } = add_passage(edit world)
  ann = add_character(edit world, "Ann")
  expect world.sight_barrier(ann, barrel) == :clear
  expect world.sight_barrier(ann, each(iron, casket)) == :elsewhere

  world.move(ann, :inside(cellar))
  expect world.visible(ann) == [hall, cellar, oak, iron, barrel, ann]
  expect world.sight_barrier(ann, each(casket, ring)) == :darkness

  world.move(ann, :inside(vault))
  expect world.visible(ann).is_empty() and world.sight_barrier(ann, barrel) == :darkness
}

test "a lamp that's lit two rooms away shows the room in between" {
  var world = empty_rooms()
  Passage { oak, barrel, .. } = add_passage(edit world)
  world.set_lit(hall, false)
  _ = add_window(edit world, hall, garden)
  lamp = add(edit world, "lamp", :inside(vault))
  ann = add_character(edit world, "Ann")
  expect world.sight_barrier(ann, oak) == :clear
  expect world.sight_barrier(ann, barrel) == :darkness and world.recall(ann, barrel) == :unknown

  world.set_lit(lamp, true)
  expect world.recall(ann, barrel) == :at(:inside(cellar)) and not world.has_seen(ann, lamp)
}

test "a door that gives light lights only its two rooms" {
  var world = empty_rooms()
  Passage { iron, barrel, casket, .. } = add_passage(edit world)
  world.set_lit(hall, false)
  world.set_closed(iron, true)
  world.set_lit(iron, true)
  ann = add_character(edit world, "Ann")
  expect world.visible(ann).is_empty()

  world.move(ann, :inside(cellar))
  expect world.sight_barrier(ann, barrel) == :clear
  expect world.sight_barrier(ann, casket) == :closed(iron)

  world.move(ann, :inside(vault))
  expect world.sight_barrier(ann, casket) == :clear
}

test "of several doors, any that's open gives a view, and otherwise the first is named" {
  var world = empty_rooms()
  oak = add_door(edit world, "oak door", hall, garden, is_closed: true)
  iron = add_door(edit world, "iron door", hall, garden, is_closed: true)
  bench = add(edit world, "bench", :inside(garden))
  ann = add_character(edit world, "Ann")
  expect world.objects_at(:between(garden, hall)) == [oak, iron]
  expect world.objects_at(:inside(hall)) == [ann]
  expect world.sight_barrier(ann, bench) == :closed(oak)

  world.set_closed(iron, false)
  expect world.sight_barrier(ann, bench) == :clear
  world.move(iron, :offstage)
  expect world.recall(ann, iron) == :missing_from(:between(hall, garden))
  world.move(oak, :offstage)
  expect world.sight_barrier(ann, bench) == :elsewhere
}

test "the barriers on the way to the next room are met in order" {
  var world = empty_rooms()
  door = add_door(edit world, "oak door", cellar, vault, is_closed: true)
  chest = add_container(edit world, "chest", :inside(vault), is_closed: true)
  casket = add_container(edit world, "casket", :inside(chest), is_closed: true)
  ring = add(edit world, "ring", :inside(casket))
  crate = add_container(edit world, "crate", :inside(cellar), is_closed: true)
  sack = add_container(edit world, "sack", :inside(crate), is_closed: true)
  _ = add_window(edit world, hall, cellar)
  ann = add_character(edit world, "Ann", :inside(sack))
  expect world.sight_barrier(ann, ring) == :darkness

  world.set_lit(ann, true)
  for barrier in [sack, crate, door, chest] {
    expect world.sight_barrier(ann, ring) == :closed(barrier)
    world.set_closed(barrier, false)
  }

  // She still has the hall's light, but the vault doesn't.
  world.set_lit(ann, false)
  expect world.sight_barrier(ann, door) == :clear and world.sight_barrier(ann, ring) == :darkness
}

test "nothing that happens behind a closed opaque door is noticed until it's opened" {
  var world = empty_rooms()
  Passage { oak, iron, barrel, ring, .. } = add_passage(edit world)
  ann = add_character(edit world, "Ann")
  world.set_closed(oak, true)
  world.set_lit(each(cellar, vault, iron), true)
  world.move(barrel, :inside(vault))
  world.move(ring, :inside(cellar))
  expect world.visible(ann) == [hall, oak, ann] and not world.has_seen(ann, ring)
  expect world.recall(ann, barrel) == :at(:inside(cellar))

  world.set_closed(oak, false)
  expect world.has_seen(ann, ring) and world.recall(ann, barrel) == :missing_from(:inside(cellar))
}
