// Things that are hard to name.

import ../world/scene { Id, Place, Traits }
import ./helpers { add, add_character, add_container, add_supporter, cellar, empty_rooms, hall }

test "the vitamin A pill is never taken for the B pill" {
  var world = empty_rooms()
  pill_a = add(edit world, "vitamin a pill")
  pill_b = add(edit world, "vitamin b pill")
  ann = add_character(edit world, "Ann")
  expect world.resolve(ann, each("vitamin a pill", "the A pill", "a a pill")) == :present(pill_a)
  expect world.resolve(ann, "a pill") == :which([pill_a, pill_b])
  expect world.resolve(ann, "a vitamin b pill") == :present(pill_b)

  world.move(pill_a, :inside(cellar))
  expect world.resolve(ann, "vitamin a pill") == :remembered(pill_a)
  expect world.resolve_answer(ann, [pill_a, pill_b], "vitamin a pill") == :remembered(pill_a)
  expect world.resolve(ann, " A pill") == :present(pill_b)
}

test "an 'a' within a phrase has to be one of the object's words, and a 'the' or an 'an' doesn't" {
  var world = empty_rooms()
  _ = add(edit world, "vitamin a pill", :inside(cellar))
  _ = add(edit world, "vitamin b pill")
  loaf = add(edit world, "half loaf")
  portrait = add(edit world, "of king portrait")
  ann = add_character(edit world, "Ann")
  expect world.resolve(ann, each("vitamin a pill", "half a loaf")) == :unknown
  expect world.resolve(ann, "a half loaf") == :present(loaf)
  expect world.resolve(ann, "half an loaf") == :present(loaf)
  expect world.resolve(ann, "a portrait of the king") == :present(portrait)

  world.set_words(loaf, "loaf", "half a")
  expect world.resolve(ann, "half a loaf") == :present(loaf)
}

test "an answer picks a plain key from among keys with more words" {
  var world = empty_rooms()
  brass = add(edit world, "brass key")
  plain = add(edit world, "key")
  iron = add(edit world, "iron key")
  world.set_words(brass, "key latchkey", "brass")
  world.set_words(plain, "key latchkey", "")
  world.set_words(iron, "key latchkey", "iron")
  ann = add_character(edit world, "Ann")
  keys: List<Id> = [brass, plain, iron]
  expect world.resolve(ann, "key") == :which(keys)
  expect world.resolve_answer(ann, keys, "the key") == :present(plain)
  expect world.resolve_answer(ann, keys, "brass") == :present(brass)
  expect world.resolve_answer(ann, [brass, iron], "key") == :which([brass, iron])

  world.move(ann, :inside(cellar))
  expect world.resolve_answer(ann, keys, "key") == :remembered(plain)
}

test "an answer picks the first of two identical coins, unless only the other is present" {
  var world = empty_rooms()
  silver = add(edit world, "silver coin")
  gold = add(edit world, "gold coin")
  twin = add(edit world, "gold coin")
  ann = add_character(edit world, "Ann")
  coins = [twin, gold, silver]
  expect world.resolve(ann, "gold coin") == :which([gold, twin])
  expect world.resolve_answer(ann, coins, "gold") == :present(gold)
  expect world.resolve_answer(ann, coins, "coin") == :which([silver, gold, twin])
  expect world.resolve_answer(ann, [twin, silver], "gold") == :present(twin)

  world.move(gold, :inside(cellar))
  expect world.resolve_answer(ann, coins, "gold") == :present(twin)
}

test "the plainest choice goes by which words it has, and not their kind, order, case or number" {
  var world = empty_rooms()
  fancy = add(edit world, "old brass key")
  plain = add(edit world, "key KEY Key Brass")
  twin = add(edit world, "brass key")
  iron = add(edit world, "big old iron key")
  ann = add_character(edit world, "Ann")
  expect world.resolve_answer(ann, [fancy, plain, twin], "brass key") == :present(plain)
  expect world.resolve_answer(ann, [fancy, twin, iron], "key") == :which([fancy, twin, iron])
}

test "an answer doesn't pick a plain key that's hidden, or one of two coins that are only felt" {
  var world = empty_rooms()
  plain = add(edit world, "key", :inside(cellar))
  brass = add(edit world, "brass key")
  iron = add(edit world, "iron key")
  ann = add_character(edit world, "Ann")
  expect world.resolve_answer(ann, [plain, brass, iron], "key") == :which([brass, iron])

  world.move(ann, :inside(cellar))
  coin = add(edit world, "coin", :carried_by(ann))
  twin = add(edit world, "coin", :carried_by(ann))
  expect world.resolve_answer(ann, [coin, twin], "coin") == :indistinct
}

test "someone who wakes in a dark coffin can name it, and learns nothing else" {
  var world = empty_rooms()
  coffin = add_container(edit world, "coffin", is_closed: true)
  _ = add(edit world, "nail", :inside(coffin))
  ann = add_character(edit world, "Ann", :inside(coffin))
  expect world.resolve(ann, "coffin") == :present(coffin)
  expect world.resolve_answer(ann, [coffin], "coffin") == :present(coffin)
  expect world.resolve(ann, each("nail", "hall")) == :unknown
  expect not world.has_seen(ann, coffin) and world.recall(ann, coffin) == :unknown
  expect world.visible(ann).is_empty()

  world.move(coffin, :offstage)
  expect world.resolve(ann, "coffin") == :unknown
}

test "a slab that's felt underfoot counts as one in the hand does, until it's left" {
  var world = empty_rooms()
  slab = add_supporter(edit world, "stone slab", :inside(cellar))
  ann = add_character(edit world, "Ann", :on(slab))
  expect world.resolve(ann, "slab") == :present(slab)
  expect world.resolve(ann, "cellar") == :unknown

  _ = add(edit world, "toffee slab", :carried_by(ann))
  expect world.resolve(ann, "slab") == :indistinct
  expect world.resolve(ann, "stone slab") == :present(slab)

  world.move(ann, :inside(cellar))
  expect world.resolve(ann, "stone slab") == :unknown
  expect world.resolve(ann, "cellar") == :present(cellar)
}

test "a stowaway feels the wardrobe, but not where it has been taken" {
  var world = empty_rooms()
  wardrobe = add_container(edit world, "wardrobe")
  ann = add_character(edit world, "Ann")
  world.move(ann, :inside(wardrobe))
  world.set_closed(wardrobe, true)
  world.move(wardrobe, :inside(cellar))
  expect world.resolve(ann, "wardrobe") == :present(wardrobe)
  expect world.recall(ann, wardrobe) == :at(:inside(hall))
}

test "someone feels whoever carries or wears them" {
  var world = empty_rooms()
  ann = add_character(edit world, "Ann", :inside(cellar))
  place: Place = each(:carried_by(ann), :worn_by(ann))
  snake = add(edit world, "snake", place, Traits { kind: :character, is_wearable: true })
  expect world.resolve(snake, "Ann") == :present(ann)
  expect world.recall(snake, ann) == :unknown
}
