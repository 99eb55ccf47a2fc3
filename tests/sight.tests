// What light and sight get to within one room.

import ../story { World }
import ./helpers {
  ann, bob, brass_key, cellar, chest, cloak, glass_box, hall, house, iron_key, lamp,
}

// Bob is in the dark cellar with a container, which has the lit lamp in it.
fn lamp_in_cellar(container: Int) -> World {
  var world = house()
  world.move(container, :inside(cellar))
  world.move(lamp, :inside(container))
  world.set_lit(lamp, true)
  world
}

test "a closed glass box shows its contents, and a closed chest hides them" {
  var world = house()
  world.set_closed(glass_box, true)
  world.set_closed(chest, true)
  expect world.sight_barrier(ann, brass_key) == :clear
  expect world.sight_barrier(ann, iron_key) == :closed(chest)
  expect world.visible(ann).has(brass_key) and not world.visible(ann).has(iron_key)
}

test "darkness blocks sight but not reach" {
  world = house()
  expect world.visible(bob).is_empty()
  expect world.sight_barrier(bob, each(cellar, bob)) == :darkness
  expect world.sight_barrier(bob, lamp) == :elsewhere
  expect world.reachable(bob) == [cellar, bob]
}

test "a lamp in a closed glass box lights the room until it goes out" {
  var world = lamp_in_cellar(glass_box)
  world.set_closed(glass_box, true)
  expect world.is_lit(lamp) and world.visible(bob) == [cellar, glass_box, brass_key, lamp, bob]

  world.set_lit(lamp, false)
  expect not world.is_lit(lamp) and world.visible(bob).is_empty()
}

test "closing a chest on the lamp leaves the room dark, and the unseen chest isn't named" {
  var world = lamp_in_cellar(chest)
  expect world.sight_barrier(bob, lamp) == :clear
  world.set_closed(chest, true)
  expect world.sight_barrier(bob, lamp) == :darkness

  world.move(bob, :inside(chest))
  expect world.visible(bob) == [chest, iron_key, lamp, bob]
  expect world.sight_barrier(bob, cellar) == :closed(chest)
}

test "a room's light gets into closed glass, but not into a closed chest" {
  var world = house()
  world.set_closed(glass_box, true)
  world.set_closed(chest, true)
  world.move(ann, :inside(glass_box))
  expect world.sight_barrier(ann, each(hall, lamp)) == :clear
  world.move(ann, :inside(chest))
  expect world.visible(ann).is_empty()
}

test "a light that's carried or worn shines for everyone" {
  var world = house()
  world.set_lit(cloak, true)
  world.move(cloak, each(:worn_by(ann), :carried_by(ann)))
  world.move(ann, :inside(cellar))
  expect world.visible(bob) == [cellar, cloak, ann, bob]
}

test "a glowing chest shines both inward and outward" {
  var world = house()
  world.move(chest, :inside(cellar))
  world.move(ann, :inside(chest))
  world.set_closed(chest, true)
  world.set_lit(chest, true)
  expect world.visible(ann) == [chest, iron_key, ann]
  expect world.visible(bob) == [cellar, chest, cloak, bob]
}
