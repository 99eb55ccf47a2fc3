// Compares a world with the model, after each change of a generated story. Of the files in this
// folder, only this one calls the library.

import random

import ../../story { World }
import ../../world/scene { Id }
import ./model { Change, Model, Prop, View, Word }
import ./stories {
  first_changes, first_props, mansion_props, random_change, random_mansion_change, random_traits,
  sample_answers, sample_phrases,
}

fn spell(words: [Word]) -> Text {
  words.map(word => if word is :inside { "in" } else { word.name }).join(" ")
}

fn apply(edit world: World, change: Change) -> Bool {
  match change {
    :add(traits) => { _ = world.add(traits) }
    :put(id, spot) => world.move(id, spot.place())
    :close(id, is_closed) => world.set_closed(id, is_closed)
    :light(id, is_lit) => world.set_lit(id, is_lit)
    :rename(id, nouns, adjectives) => world.set_words(id, spell(nouns), spell(adjectives))
  } catch _ {
    return false
  }

  true
}

fn expect_same_answers(world: World, model: Model, character: Id, sight: View) {
  reach = model.view(character, :reach)
  expect world.visible(character) == model.ids().filter(id => sight.barrier(id) is :clear)
  expect world.reachable(character) == model.ids().filter(id => reach.barrier(id) is :clear)

  for id in model.ids() {
    expect world.traits(id) == model.props[id].traits
    expect world.place(id) == model.places[id]
    expect world.is_closed(id) == model.is_closed[id] and world.is_lit(id) == model.is_lit[id]
    expect world.sight_barrier(character, id) == sight.barrier(id)
    expect world.reach_barrier(character, id) == reach.barrier(id)
    expect world.reach_barrier_at(character, :inside(id)) == reach.barrier_at(:inner(id))
    expect world.reach_barrier_at(character, :on(id)) == reach.barrier_at(:outer(id))
    expect world.has_seen(character, id) == model.seen.has((character, id))
    expect world.recall(character, id) == (model.memories.get((character, id)) else :unknown)
    expect world.landmark(character, id) == model.landmark(character, id)
  }

  for room in model.rooms() {
    for id in model.ids() {
      expect world.reach_barrier_at(character, :between(room, id))
        == reach.barrier_at(:doorway(min(room, id), max(room, id)))
    }
  }

  for phrase in sample_phrases {
    expect world.resolve(character, spell(phrase))
      == model.meaning(character, sight, model.ids(), phrase)
  }

  for at, phrase in sample_phrases + sample_answers {
    // Which object is left out of the choices varies with the phrase.
    choices = model.ids().filter(id => id != at).reversed()
    expect world.resolve_answer(character, choices, spell(phrase))
      == model.answer(character, sight, choices, phrase)
  }
}

fn expect_agreement(changes: [Change], props: [Prop] = first_props) {
  var world = World(), model = Model {}
  for change in first_changes(props) + changes {
    expect apply(edit world, change) == model.apply(change)

    for character in model.characters() {
      sight = model.view(character, :sight)
      model.perceive(character, sight)
      expect_same_answers(world, model, character, sight)
    }
  }
}

test "a world agrees with the model, from a start with everything in one room" (
  changes: List<Change>,
) {
  set_time_limit(120s)
  props = each(first_props, mansion_props())
  expect_agreement(List.filled_by(props.size, id => Change.put(id, :inside(0))) + changes, props)
}

test "a world agrees with the model through long stories, which add objects as they go" {
  set_time_limit(120s)
  var rng = random.new(each(0..30)), changes = List<Change>()
  for object_count in first_props.size..first_props.size + 4 {
    for _ in 0..90 { changes.push(random_change(edit rng, object_count)) }
    changes.push(:add(random_traits(edit rng)))
  }

  expect_agreement(changes)
}

test "a world agrees with the model through long stories with doors and windows" {
  set_time_limit(120s)
  props = mansion_props()
  var rng = random.new(each(0..20)), changes = List<Change>()
  for _ in 0..600 { changes.push(random_mansion_change(edit rng, props.size)) }
  expect_agreement(changes, props)
}
