// The objects, phrases and drawn changes that comparison.tests gives to both a world and the model.

import random

import ../../world/scene { Kind, Traits }
import ./model { Change, Prop, PropId, Word }

// Most stories start with these, and may add more.
pub const first_props: List<Prop> = [
  Prop { traits: Traits { kind: :room } },
  Prop { traits: Traits { kind: :room, is_supporter: true }, adjectives: [:box] },
  Prop { traits: Traits { kind: :character }, adjectives: [:iron] },
  Prop { traits: Traits { kind: :character, is_supporter: true }, adjectives: [:iron, :key] },
  Prop { traits: Traits { kind: :opaque_container, is_supporter: true }, nouns: [:box, :key] },
  Prop { traits: Traits { kind: :opaque_container, is_wearable: true }, nouns: [:box, :a] },
  Prop {
    traits: Traits { kind: :transparent_container },
    nouns: [:box],
    adjectives: [:key, :iron],
  },
  Prop { traits: Traits { kind: :thing, is_wearable: true }, nouns: [:key], adjectives: [:iron] },
  Prop { traits: Traits { kind: :thing, is_supporter: true }, nouns: [:key], adjectives: [:box] },
]

// A mansion's first objects are its rooms, and then come its doors.
const room_count = 5
const door_count = 5

pub fn mansion_props() -> List<Prop> {
  room = Prop { traits: Traits { kind: :room, is_supporter: true }, nouns: [:box] }
  door = Prop { traits: Traits { kind: :opaque_door, is_supporter: true }, nouns: [:iron] }
  window = Prop { traits: Traits { kind: :transparent_door, is_wearable: true }, nouns: [:key] }
  List.filled(room_count, room)
    + List.filled(door_count - 1, door)
    + [window]
    + first_props.filter(prop => prop.traits.kind is not :room)
}

// Each character resolves all of these after every change, as phrases and as answers.
pub const sample_phrases: List<List<Word>> = [
  [],
  [:box],
  [:key],
  [:iron],
  [:iron, :key],
  [:key, :box],
  [:box, :box],
  [:box, :a],
  [:a],
  [:a, :box],
  [:a, :a, :box],
  [:the, :a, :box],
  [:key, :a, :box],
  [:key, :the, :box],
  [:the, :iron, :key, :box],
]

// These are only tried as answers.
pub const sample_answers: List<List<Word>> = [
  [:inside],
  [:inside, :the, :box],
  [:inside, :a, :box],
  [:a, :key, :inside, :box],
  [:key, :inside, :inside, :box],
  [:box, :on, :key],
  [:on, :box],
  [:iron, :to, :box],
  [:to, :box],
  [:by, :iron],
  [:carried, :by, :iron],
  [:key, :worn, :by, :iron],
]

pub fn first_changes(props: [Prop]) -> List<Change> {
  var changes = List<Change>()
  for id, prop in props {
    changes.push(:add(prop.traits))
    changes.push(:rename(id, prop.nouns, prop.adjectives))
  }

  changes
}

pub fn random_traits(edit rng: random.Rng) -> Traits {
  Traits {
    kind: Kind.all[rng.below(Kind.all.size)],
    is_supporter: rng.below(2) == 0,
    is_wearable: rng.below(2) == 0,
  }
}

// A link's words are rarer than the others.
fn random_words(edit rng: random.Rng) -> List<Word> {
  Word.all.filter(
    word => rng.below(if word is :box | :key | :iron | :a | :the { 5 } else { 12 }) < 2
  )
}

// Most changes are moves, and lights are mostly put out, so that there's darkness too.
pub fn random_change(edit rng: random.Rng, object_count: Int) -> Change {
  id: PropId = rng.below(object_count)
  holder: PropId = rng.below(object_count)
  match rng.below(22) {
    0 => :put(id, :offstage)
    1..=7 => :put(id, :inside(holder))
    8 | 9 => :put(id, :on(holder))
    10..=12 => :put(id, :carried_by(holder))
    13 | 14 => :put(id, :worn_by(holder))
    15..=17 => :close(id, rng.below(3) > 0)
    18 | 19 => :light(id, rng.below(3) == 0)
    else => :rename(id, random_words(edit rng), random_words(edit rng))
  }
}

// This favors the changes that carry sight and light from room to room.
pub fn random_mansion_change(edit rng: random.Rng, object_count: Int) -> Change {
  room: PropId = rng.below(room_count)
  door: PropId = room_count + rng.below(door_count)
  id: PropId = rng.below(object_count)
  match rng.below(12) {
    0 => :put(door, :between(room, rng.below(room_count)))
    1 => :put(id, :between(room, rng.below(object_count)))
    2 | 3 => :close(id, rng.below(2) == 0)
    4 | 5 => :put(id, :inside(room))
    6..=8 => :light(id, rng.below(8) == 0)
    else => random_change(edit rng, object_count)
  }
}
