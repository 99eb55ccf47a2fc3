// What a character has seen, and where they recall that things are.

import ./helpers {
  ann, bob, brass_key, cellar, chest, cloak, desk, glass_box, hall, house, iron_key, lamp,
}

test "each character remembers only what they've seen" {
  world = house()
  expect world.has_seen(ann, brass_key) and world.recall(ann, brass_key) == :at(:inside(glass_box))
  expect not world.has_seen(bob, brass_key) and world.recall(bob, brass_key) == :unknown
}

test "a move is remembered by its witnesses, and by nobody else" {
  var world = house()
  world.move(ann, :inside(cellar))
  world.move(bob, :inside(hall))
  world.move(brass_key, :on(desk))
  expect world.recall(bob, brass_key) == :at(:on(desk))
  expect world.recall(ann, brass_key) == :at(:inside(glass_box))

  world.move(ann, :inside(hall))
  expect world.recall(ann, brass_key) == :at(:on(desk))
}

test "a theft from a closed chest is noticed when it's opened, without learning where it went" {
  var world = house()
  world.set_closed(chest, true)
  world.move(iron_key, :carried_by(bob))
  expect world.recall(ann, iron_key) == :at(:inside(chest))
  world.set_closed(chest, false)
  expect world.recall(ann, iron_key) == :missing_from(:inside(chest))
}

test "a thing stays missing from where it was last perceived, wherever else they look" {
  var world = house()
  world.move(iron_key, :on(desk))
  world.move(iron_key, :offstage)
  expect world.recall(ann, iron_key) == :missing_from(:on(desk))

  world.set_lit(cellar, true)
  world.move(ann, :inside(cellar))
  world.move(iron_key, :inside(chest))
  expect world.recall(ann, iron_key) == :missing_from(:on(desk))
  expect world.recall(bob, iron_key) == :unknown
}

test "a move in the dark is noticed when the light comes back" {
  var world = house()
  world.set_lit(hall, false)
  world.move(cloak, :on(desk))
  expect world.recall(ann, cloak) == :at(:on(chest))
  world.set_lit(lamp, true)
  expect world.recall(ann, cloak) == :at(:on(desk))
}

test "someone who leaves is missed, and is remembered as having what they carried" {
  var world = house()
  world.move(bob, :inside(hall))
  world.move(lamp, :carried_by(bob))
  world.move(bob, each(:inside(cellar), :offstage))
  world.move(lamp, :inside(cellar))
  expect world.recall(ann, bob) == :missing_from(:inside(hall))
  expect world.recall(ann, lamp) == :at(:carried_by(bob))
}

test "someone who leaves with the only lamp isn't missed until there's light again" {
  var world = house()
  world.move(lamp, :carried_by(bob))
  world.set_lit(lamp, true)
  world.move(ann, :inside(cellar))
  world.move(bob, :inside(hall))
  expect world.recall(ann, bob) == :at(:inside(cellar))
  expect world.resolve(ann, "Bob") == :remembered(bob)

  world.set_lit(cellar, true)
  expect world.recall(ann, bob) == :missing_from(:inside(cellar))
  expect world.recall(ann, lamp) == :at(:carried_by(bob))
}

test "a stowaway sees the chest, but doesn't learn where it has been taken" {
  var world = house()
  world.set_lit(lamp, true)
  world.move(lamp, :carried_by(ann))
  world.move(ann, :inside(chest))
  world.set_closed(chest, true)
  world.move(chest, :inside(cellar))
  expect world.visible(ann).has(chest) and world.recall(ann, chest) == :at(:inside(hall))
  expect not world.has_seen(ann, cellar)

  world.set_closed(chest, false)
  expect world.recall(each(ann, bob), chest) == :at(:inside(cellar))
}

test "belongings are felt in the dark, which doesn't count as seeing them" {
  var world = house()
  world.move(lamp, :carried_by(bob))
  expect world.recall(bob, lamp) == :at(:carried_by(bob)) and not world.has_seen(bob, lamp)
  world.move(lamp, :inside(cellar))
  expect world.recall(bob, lamp) == :missing_from(:carried_by(bob))
  expect world.recall(bob, bob) == :at(:inside(cellar))
}

test "a character who's offstage perceives nothing" {
  var world = house()
  world.move(bob, :offstage)
  world.set_lit(lamp, true)
  world.move(lamp, :carried_by(bob))
  expect world.recall(bob, lamp) == :unknown and not world.has_seen(bob, lamp)
}

test "only characters remember, and only real objects" {
  world = house()
  expect world.recall(desk, lamp) fails :not_a_character
  expect world.recall(ann, -1) fails :no_such_object
  expect world.has_seen(-1, lamp) fails :no_such_object
  expect world.has_seen(ann, -1) fails :no_such_object
}
