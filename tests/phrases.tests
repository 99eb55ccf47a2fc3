// What `resolve` makes of a phrase.

import ../world/scene { Place, Traits }
import ./helpers {
  add, add_character, add_container, add_door, add_supporter, add_window, ann, bob, brass_key,
  cellar, chest, desk, garden, glass_box, hall, house, iron_key,
}

test "every word has to fit, apart from articles, in any order or case" {
  world = house()
  phrase = each("brass key", "  The BRASS\tKey\n", "key brass", "brass", "a brass the key")
  expect world.resolve(ann, phrase) == :present(brass_key)
  expect world.resolve(ann, each("brass iron key", "bras", "the", " ", "")) == :unknown
  expect world.resolve(ann, "the brass a key") == :unknown
}

test "a phrase that fits two things asks which, even if one is behind glass" {
  var world = house()
  world.set_closed(glass_box, true)
  expect world.resolve(ann, "key") == :which([brass_key, iron_key])
}

test "a hidden object makes no difference until it's seen" {
  var world = house()
  world.set_closed(chest, true)
  gold_key = add(edit world, "gold key", :inside(chest))
  expect world.resolve(ann, "gold key") == :unknown
  world.move(ann, :inside(cellar))
  expect world.resolve(ann, "key") == :which([brass_key, iron_key])

  world.set_closed(chest, false)
  world.move(ann, :on(chest))
  expect world.resolve(ann, "key") == :which([brass_key, iron_key, gold_key])
}

test "a hidden object makes no difference to a phrase of several words that fits known ones" {
  var world = house()
  world.set_closed(chest, true)
  spare_key = add(edit world, "brass key", :on(desk))
  hiding_place: Place = each(:inside(chest), :inside(cellar), :carried_by(bob), :offstage)
  hidden = add(edit world, "key", hiding_place)
  world.set_words(hidden, each("key", "iron key brass"), "brass iron")

  expect world.resolve(ann, "brass key") == :which([brass_key, spare_key])
  expect world.resolve(ann, "iron key") == :remembered(iron_key)
  expect world.resolve(ann, "brass iron key") == :unknown
}

test "what's present wins over what's remembered" {
  var world = house()
  world.set_closed(chest, true)
  expect world.resolve(ann, "key") == :present(brass_key)
  expect world.resolve(ann, "iron key") == :remembered(iron_key)
}

test "of the objects that are present, those in the speaker's own room are preferred" {
  var world = house()
  _ = add_window(edit world, hall, garden)
  world.move(iron_key, :inside(garden))
  wardrobe = add_container(edit world, "wardrobe", is_closed: true)
  expect world.resolve(ann, "key") == :present(brass_key)
  expect world.resolve(ann, "iron key") == :present(iron_key)

  world.move(ann, :inside(wardrobe))
  expect world.resolve(ann, "key") == :which([brass_key, iron_key])

  world.move(ann, :inside(hall))
  world.move(brass_key, :inside(wardrobe))
  expect world.resolve(ann, "key") == :present(iron_key)
}

test "a speaker's own room includes itself and its doors, but a noun counts for more" {
  var world = house()
  door = add_door(edit world, "oak door", hall, garden)
  _ = add(edit world, "toy door")
  _ = add(edit world, "toy garden")
  tree = add(edit world, "potted oak")
  world.move(ann, :inside(garden))
  expect world.resolve(ann, "door") == :present(door)
  expect world.resolve(ann, "garden") == :present(garden)
  expect world.resolve(ann, "oak") == :present(tree)
}

test "a noun wins over an adjective, even from memory" {
  var world = house()
  flatiron = add(edit world, "flatiron", :on(desk))
  world.set_words(flatiron, "iron flatiron", "")
  expect world.resolve(ann, "iron") == :present(flatiron)
  world.move(flatiron, :offstage)
  expect world.resolve(ann, "iron") == :remembered(flatiron)
}

test "one noun among several words wins over adjectives alone, and a second counts for no more" {
  var world = house()
  _ = add(edit world, "brass key ring", :on(desk))
  expect world.resolve(ann, "brass key") == :present(brass_key)

  trophy = add(edit world, "trophy", :on(desk))
  world.set_words(trophy, "brass key", "")
  expect world.resolve(ann, "brass key") == :which([brass_key, trophy])
}

test "a last word isn't taken for an article" {
  var world = house()
  locker_a = add(edit world, "A locker", :on(desk))
  locker_b = add(edit world, "B locker", :on(desk))
  expect world.resolve(ann, "locker a") == :present(locker_a)
  expect world.resolve(ann, "a locker") == :which([locker_a, locker_b])
}

test "the vitamin A pill is never taken for the B pill" {
  var world = house()
  pill_a = add(edit world, "vitamin a pill")
  pill_b = add(edit world, "vitamin b pill")
  expect world.resolve(ann, each("vitamin a pill", "the A pill", "a a pill")) == :present(pill_a)
  expect world.resolve(ann, "a pill") == :which([pill_a, pill_b])
  expect world.resolve(ann, "a vitamin b pill") == :present(pill_b)

  world.move(pill_a, :inside(cellar))
  expect world.resolve(ann, "vitamin a pill") == :remembered(pill_a)
  expect world.resolve(ann, " A pill") == :present(pill_b)
}

test "an 'a' within a phrase has to be one of the object's words, and a 'the' or an 'an' doesn't" {
  var world = house()
  _ = add(edit world, "vitamin a pill", :inside(cellar))
  _ = add(edit world, "vitamin b pill")
  loaf = add(edit world, "half loaf")
  portrait = add(edit world, "of king portrait")
  expect world.resolve(ann, each("vitamin a pill", "half a loaf")) == :unknown
  expect world.resolve(ann, "a half loaf") == :present(loaf)
  expect world.resolve(ann, "half an loaf") == :present(loaf)
  expect world.resolve(ann, "a portrait of the king") == :present(portrait)

  world.set_words(loaf, "loaf", "half a")
  expect world.resolve(ann, "half a loaf") == :present(loaf)
}

test "words are split at any whitespace, and at nothing else" {
  var world = house()
  world.set_words(brass_key, "\tkey\u{a0}latch-key ", "jo's\nbrass")
  phrase = each("jo's\u{a0}key", "an\u{2003}Jo's\r\nlatch-key")
  expect world.resolve(ann, phrase) == :present(brass_key)
  expect world.resolve(ann, each("latch", "jo", "brass key.", "brass,key")) == :unknown
}

test "new words replace the old, and accents match however they're typed" {
  var world = house()
  world.set_words(brass_key, "CLÉ", "")
  expect world.resolve(ann, each("clé", "cle\u{301}")) == :present(brass_key)
  expect world.resolve(ann, each("brass", "cle")) == :unknown
}

test "a curly apostrophe isn't a straight one, and a dotless ı doesn't match its capital" {
  var world = house()
  hat = add(edit world, "Bob's hat")
  gate = add(edit world, "kapı")
  expect world.resolve(ann, "BOB'S hat") == :present(hat)
  expect world.resolve(ann, "Kapı") == :present(gate)
  expect world.resolve(ann, each("Bob’s hat", "KAPI")) == :unknown
}

test "something that's only been felt can be named, but is never offered" {
  var world = house()
  world.move(brass_key, :carried_by(bob))
  expect world.resolve(bob, "key") == :present(brass_key)
  world.move(iron_key, :carried_by(bob))
  expect world.resolve(bob, "key") == :indistinct
  expect world.resolve(bob, "iron key") == :present(iron_key)

  world.move(ann, :inside(cellar))
  _ = add(edit world, "gold key", :carried_by(ann))
  world.move(brass_key, :carried_by(ann))
  expect world.resolve(ann, "key") == :present(brass_key)
  world.move(iron_key, :carried_by(ann))
  expect world.resolve(ann, "key") == :which([brass_key, iron_key])
  expect world.resolve(bob, "key") == :unknown
}

test "someone who wakes in a dark coffin can name it, and learns nothing else" {
  var world = house()
  coffin = add_container(edit world, "coffin", is_closed: true)
  _ = add(edit world, "nail", :inside(coffin))
  carl = add_character(edit world, "Carl", :inside(coffin))
  expect world.resolve(carl, "coffin") == :present(coffin)
  expect world.resolve(carl, each("nail", "hall")) == :unknown
  expect not world.has_seen(carl, coffin) and world.recall(carl, coffin) == :unknown
  expect world.visible(carl).is_empty()

  world.move(coffin, :offstage)
  expect world.resolve(carl, "coffin") == :unknown
}

test "a slab that's felt underfoot counts as one in the hand does, until it's left" {
  var world = house()
  slab = add_supporter(edit world, "stone slab", :inside(cellar))
  carl = add_character(edit world, "Carl", :on(slab))
  expect world.resolve(carl, "slab") == :present(slab)
  expect world.resolve(carl, "cellar") == :unknown

  _ = add(edit world, "toffee slab", :carried_by(carl))
  expect world.resolve(carl, "slab") == :indistinct
  expect world.resolve(carl, "stone slab") == :present(slab)

  world.move(carl, :inside(cellar))
  expect world.resolve(carl, "stone slab") == :unknown
  expect world.resolve(carl, "cellar") == :present(cellar)
}

test "a stowaway feels the wardrobe, but not where it has been taken" {
  var world = house()
  wardrobe = add_container(edit world, "wardrobe")
  world.move(ann, :inside(wardrobe))
  world.set_closed(wardrobe, true)
  world.move(wardrobe, :inside(cellar))
  expect world.resolve(ann, "wardrobe") == :present(wardrobe)
  expect world.recall(ann, wardrobe) == :at(:inside(hall))
}

test "someone feels whoever carries or wears them" {
  var world = house()
  place: Place = each(:carried_by(bob), :worn_by(bob))
  snake = add(edit world, "snake", place, Traits { kind: :character, is_wearable: true })
  expect world.resolve(snake, "Bob") == :present(bob)
  expect world.recall(snake, bob) == :unknown
}

test "bad text and bad ids are refused" {
  var world = house()
  expect world.resolve(ann, [0xff]) fails :not_utf8
  expect world.set_words(brass_key, "spoon", [0xff]) fails :not_utf8
  expect world.set_words(-1, "spoon", "") fails :no_such_object
  expect world.resolve(desk, "key") fails :not_a_character
  expect world.resolve(ann, "brass key") == :present(brass_key)
  expect world.resolve(ann, "spoon") == :unknown
}
