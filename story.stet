// A world of rooms, containers and belongings, for a story engine that keeps its own prose and
// command parsing. These are the calls, and promises.stet has the claims that span several of them.

// A panic would abort the engine's process, so every index and lookup has to be proved.
must only panic explicitly

part promises, proofs/promise_steps

import ./proofs/adding
import ./proofs/bearings
import ./proofs/picking
import ./proofs/rooms
import ./proofs/secrecy
import ./world/answers
import ./world/laws
import ./world/light { Lighting }
import ./world/memory { Memory, Mind }
import ./world/phrase_laws { Utterance }
import ./world/phrases { Meaning, Phrase, Speaker, Vocabulary }
import ./world/scene { Id, Place, Refusal, Scene, Traits }
import ./world/senses { Barrier, Sense, Zone }
import ./world/witnesses

// One story's objects, and what its characters remember of them. Characters perceive each change as
// it's made. Every list of ids that a world returns is in increasing order.
//
// The C header calls each `every pub method` claim "not proved". That's wrong: see README.md.
pub type World {
  scene: Scene,
  lighting: Lighting,
  minds: Map<Id, Mind> = Map(),
  vocabularies: List<Vocabulary> = [],
}
  claim every pub method except [add] { succeeds or identical(self, old self) }
  claim every pub method except [add, move] { @scene.places == old @scene.places }
  claim every pub method except [add] { @scene.traits == old @scene.traits }
  claim every pub method except [set_closed] { @scene.closed == old @scene.closed }
  claim every pub method except [set_lit] { @scene.lit == old @scene.lit }
  claim every pub method except [add, set_words] { @vocabularies == old @vocabularies }
  claim every id: Id { @minds.has(id) == @scene.is_character(id) }
  claim @vocabularies.size == @scene.size()
  claim @lighting.fits(@scene)
  // Nobody misses anything that they can perceive.
  claim every character, mind in @minds { mind.is_current(@scene, character) }
  // A character starts by knowing nothing, and learns only what they perceive.
  claim every pub method {
    every character, mind in @minds {
      match (old @minds).get(character) {
        none => mind.is_blank()
        some(before) => mind.follows_from(before, @scene, character)
      }
    }
  }

// Makes an empty world.
export fn World.new() -> World {
  claim result.scene.size() == 0

  scene = Scene()
  World { lighting: Lighting(scene), scene }
}

// Adds an object, which starts offstage, open and unlit, and with no words.
export fn World.add(edit self, traits: Traits) -> Id {
  claim result == old @scene.size() and @scene.traits == old @scene.traits + [traits]
  claim @scene.places == old @scene.places + [:offstage]
  claim not @scene.closed.has(result) and not @scene.lit.has(result)
  claim @vocabularies == old @vocabularies + [Vocabulary.empty()]

  id = @scene.add(traits)
  proof adding.keeps_lighting(old @scene, @scene, traits, @lighting)
  prove every character, mind in @minds { mind.is_current(@scene, character) } by {
    adding.goes_unnoticed(old @scene, @scene, traits, character, mind)
  }

  @vocabularies.push(Vocabulary.empty())
  if traits.kind is :character { @minds[id] = Mind() }
  id
}

// Moves an object, along with all that it holds. Only what's impossible is refused: whether a
// character may make the move is for the engine to decide.
export fn World.move(edit self, id: Id, place: Place) fails Refusal {
  claim succeeds == (old @scene).can_move(id, place)
  claim if succeeds {
    @scene.places == (old @scene.places).with_item_at(id, place.normalized())
  }

  @scene.check_id(id)
  origin = @scene.rooms_of(id)
  @scene.move(id, place)
  witnesses.inform(
    edit @minds,
    edit @lighting,
    @scene,
    proof_only(old @scene),
    origin + @scene.rooms_of(id),
  )
}

// Closes or opens a container or a door.
export fn World.set_closed(edit self, id: Id, is_closed: Bool) fails Refusal {
  claim succeeds == (laws.is_container(@scene, id) or laws.is_door(@scene, id))
  claim if succeeds { @scene.closed.has(id) == is_closed }
  claim every other: Id {
    other == id or @scene.closed.has(other) == (old @scene).closed.has(other)
  }

  @scene.set_closed(id, is_closed)
  witnesses.inform(edit @minds, edit @lighting, @scene, proof_only(old @scene), @scene.rooms_of(id))
}

// Sets whether an object gives light. Any object can, and a room that does needs no lamp.
export fn World.set_lit(edit self, id: Id, is_lit: Bool) fails Refusal {
  claim succeeds == @scene.has(id)
  claim if succeeds { @scene.lit.has(id) == is_lit }
  claim every other: Id {
    other == id or @scene.lit.has(other) == (old @scene).lit.has(other)
  }

  @scene.set_lit(id, is_lit)
  witnesses.inform(edit @minds, edit @lighting, @scene, proof_only(old @scene), @scene.rooms_of(id))
}

// Sets the words that an object answers to. Each text is UTF-8, with spaces between its words.
export fn World.set_words(edit self, id: Id, nouns: [u8], adjectives: [u8]) fails Refusal {
  claim succeeds == (@scene.has(id) and nouns.utf8() is not none and adjectives.utf8() is not none)
  claim if succeeds and Vocabulary(nouns, adjectives) returns vocabulary {
    @vocabularies == (old @vocabularies).with_item_at(id, vocabulary)
  }

  @scene.check_id(id)
  @vocabularies[id] = Vocabulary(nouns, adjectives)
}

// Returns what an object is.
export fn World.traits(self, id: Id) -> Traits fails Refusal {
  claim if @scene.has(id) { succeeds and result == @scene.traits[id] } else { fails }

  @scene.check_id(id)
  @scene.traits[id]
}

// Returns where an object really is.
export fn World.place(self, id: Id) -> Place fails Refusal {
  claim if @scene.has(id) { succeeds and result == @scene.places[id] } else { fails }

  @scene.check_id(id)
  @scene.places[id]
}

// Returns the room that an object is in at any depth, or none if it's out of play. A room's room is
// itself, and a door's is the lower of its two.
export fn World.room(self, id: Id) -> Id? fails Refusal {
  claim if @scene.has(id) { succeeds and result == @scene.room_around(:on(id)) } else { fails }

  @scene.check_id(id)
  @scene.room_of(id)
}

// Tests whether an object is a closed container or door.
export fn World.is_closed(self, id: Id) -> Bool fails Refusal {
  claim if @scene.has(id) { succeeds and result == @scene.closed.has(id) } else { fails }

  @scene.check_id(id)
  @scene.closed.has(id)
}

// Tests whether an object gives light of its own.
export fn World.is_lit(self, id: Id) -> Bool fails Refusal {
  claim if @scene.has(id) { succeeds and result == @scene.lit.has(id) } else { fails }

  @scene.check_id(id)
  @scene.lit.has(id)
}

// Lists the objects that are directly at a place, whether or not anyone can see them. It never
// lists a room.
export fn World.objects_at(self, place: Place) -> List<Id> fails Refusal {
  claim succeeds == @scene.has_place(place)
  claim if succeeds { laws.is_increasing(result) }
  claim if succeeds {
    every id: Id {
      result.has(id)
        == (@scene.places.get(id) == place.normalized() and @scene.traits[id].kind is not :room)
    }
  }

  @scene.check_place(place)
  wanted = place.normalized()
  @scene.ids().filter(id => @scene.places[id] == wanted and @scene.traits[id].kind is not :room)
}

// Lists what a character can see. That includes themselves, and the room or the closed container
// that they're in, so it's empty only if they're in the dark or out of play.
export fn World.visible(self, character: Id) -> List<Id> fails Refusal {
  claim succeeds == @scene.is_character(character)
  claim if succeeds { laws.is_increasing(result) }
  claim if succeeds {
    every id: Id {
      result.has(id) == laws.can_sense(@scene, character, :sight, id)
    }
  }

  @objects_open_to(character, :sight)
}

// Lists what a character can touch, with or without light. That includes themselves, and the room
// or the closed container that they're in.
export fn World.reachable(self, character: Id) -> List<Id> fails Refusal {
  claim succeeds == @scene.is_character(character)
  claim if succeeds { laws.is_increasing(result) }
  claim if succeeds {
    every id: Id {
      result.has(id) == laws.can_sense(@scene, character, :reach, id)
    }
  }

  @objects_open_to(character, :reach)
}

// Returns what stops a character from seeing an object.
export fn World.sight_barrier(self, character: Id, target: Id) -> Barrier fails Refusal {
  claim succeeds == (@scene.is_character(character) and @scene.has(target))
  claim if succeeds { laws.explains(@scene, result, character, :sight, target) }

  @barrier(character, target, :sight)
}

// Returns what stops a character from touching an object. A closed box can be touched, so before
// they put something in it, ask `reach_barrier_at` too.
export fn World.reach_barrier(self, character: Id, target: Id) -> Barrier fails Refusal {
  claim succeeds == (@scene.is_character(character) and @scene.has(target))
  claim if succeeds { laws.explains(@scene, result, character, :reach, target) }

  @barrier(character, target, :reach)
}

// Returns what stops a character from reaching a place, as they must to put something there.
// Whether the thing can go there at all is for `move` to say.
export fn World.reach_barrier_at(self, character: Id, place: Place) -> Barrier fails Refusal {
  claim succeeds == (@scene.is_character(character) and @scene.has_place(place))
  claim if succeeds { laws.explains_place(@scene, result, character, place) }

  // Nobody is told that they can reach into a closed container, or out of one.
  claim if succeeds and result is :clear {
    every container in @scene.closed {
      laws.is_door(@scene, container)
        or laws.encloses(@scene, container, place)
          == laws.encloses(@scene, container, @scene.places[character])
    }
  }

  @scene.check_character(character)
  @scene.check_place(place)
  Zone(@scene, @lighting, character, :reach).barrier_at(@scene, place)
}

// Returns where a character believes that an object is. For a room, that's always unknown.
export fn World.recall(self, character: Id, id: Id) -> Memory fails Refusal {
  claim succeeds == (@scene.is_character(character) and @scene.has(id))
  claim if succeeds { result == @minds[character].recall(id) }

  @scene.check_character(character)
  @scene.check_id(id)
  @minds[character].recall(id)
}

// Tests whether a character has ever seen an object.
export fn World.has_seen(self, character: Id, id: Id) -> Bool fails Refusal {
  claim succeeds == (@scene.is_character(character) and @scene.has(id))
  claim if succeeds { result == @minds[character].has_seen(id) }

  @scene.check_character(character)
  @scene.check_id(id)
  @minds[character].has_seen(id)
}

// Returns the object to name after a choice in a question, as in "the key on the table" or "the
// door to the garden". It's the holder of the place where the character last perceived the choice.
// A door's goes by the last room that they saw around them or were directly inside. It's the door's
// other room, or the lower id if that last room is neither.
//
// It's none if they've never perceived the choice's place. It's also none in place of anything that
// they've never seen, other than themselves.
export fn World.landmark(self, character: Id, id: Id) -> Id? fails Refusal {
  claim succeeds == (@scene.is_character(character) and @scene.has(id))
  claim if succeeds {
    every landmark: Id {
      (result == landmark)
        == (@minds[character].recall(id) is :at(place) | :missing_from(place)
          and laws.marker(place, @minds[character].last_room) == landmark
          and (landmark == character or @minds[character].has_seen(landmark)))
    }
  }

  // A question never gives away something that they haven't seen.
  claim if succeeds and result is some(landmark) {
    landmark == character or @minds[character].has_seen(landmark)
  }

  @scene.check_character(character)
  @scene.check_id(id)
  @minds[character].landmark(character, id)
}

// Returns which object a character means by a phrase in UTF-8, such as "the brass key".
export fn World.resolve(self, character: Id, phrase: [u8]) -> Meaning fails Refusal {
  claim succeeds == (@scene.is_character(character) and phrase.utf8() is not none)
  claim if succeeds {
    if Phrase(phrase) returns parsed { @utterance(character, parsed, none).means(result) }
  }

  claim if succeeds { result.reveals_nothing(@scene, character, @minds[character]) }

  @scene.check_character(character)
  speaker = Speaker(character, @minds[character], @scene, @lighting, @vocabularies)
  phrases.meaning(speaker, Phrase(phrase), none)
}

// Returns which of a question's choices a character means by their answer, such as "the brass".
// Rather than ask again, it takes one of those left that has no word which another lacks. Those
// with no landmark come first, and then the lowest id.
//
// An answer that fits no choice's own words is read by their landmarks. It can be "the chest", "in
// the chest" or "the key in the chest". The other links are "on", "carried by", "worn by" and "to".
export fn World.resolve_answer(self, character: Id, choices: [Id], answer: [u8]) -> Meaning
    fails Refusal {
  claim succeeds
    == (@scene.is_character(character)
      and choices.all(id => @scene.has(id))
      and answer.utf8() is not none)
  claim if succeeds {
    if Phrase(answer) returns parsed {
      @utterance(character, parsed, Set.of(choices)).means_as_answer(result)
    }
  }

  claim if succeeds { result.reveals_nothing(@scene, character, @minds[character]) }

  // Nobody is given an object that they weren't offered.
  claim if succeeds {
    every id: Id {
      if result.names(id) { choices.has(id) }
    }
  }

  @scene.check_character(character)
  if not choices.all(id => @scene.has(id)) { fail :no_such_object }
  speaker = Speaker(character, @minds[character], @scene, @lighting, @vocabularies)
  answers.meaning(speaker, Phrase(answer), Set.of(choices))
}

// This doesn't go through a `Speaker`, so that the claims would catch a slip in making one.
spec fn World.utterance(self, character: Id, phrase: Phrase, choices: Set<Id>?) -> Utterance {
  require @minds.has(character)

  Utterance {
    phrase,
    choices,
    vocabularies: @vocabularies,
    scene: @scene,
    character,
    mind: @minds[character],
  }
}

fn World.objects_open_to(self, character: Id, sense: Sense) -> List<Id> fails Refusal {
  claim succeeds == @scene.is_character(character)
  claim if succeeds { laws.is_increasing(result) }
  claim if succeeds {
    every id: Id {
      result.has(id) == laws.can_sense(@scene, character, sense, id)
    }
  }

  @scene.check_character(character)
  zone = Zone(@scene, @lighting, character, sense)
  var ids = List<Id>()
  for id in 0..@scene.size() {
    invariant laws.is_increasing(ids) and every listed in ids { listed < id }
    invariant every other: Id {
      ids.has(other) == (other < id and laws.can_sense(@scene, character, sense, other))
    }

    if zone.has_object(@scene, id) { ids.push(id) }
  }

  ids
}

fn World.barrier(self, character: Id, target: Id, sense: Sense) -> Barrier fails Refusal {
  claim if succeeds { laws.explains(@scene, result, character, sense, target) }

  @scene.check_character(character)
  @scene.check_id(target)
  Zone(@scene, @lighting, character, sense).barrier(@scene, target)
}
