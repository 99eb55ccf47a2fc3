// What the library promises of several calls together, or of two worlds. What one call promises is
// on that call, in story.stet.
//
// Each promise says that its claims hold whenever its `require` lines do. Any call after its last
// claim only cites a lemma in proofs/, which has the steps.
part of story

// No question is a trap. An answer with exactly a choice's words picks it, or one with the same
// words, if it has a noun. The question may come from an earlier answer, and the engine may leave
// out some of what it offered.
pub proof fn every_choice_can_be_picked(
  world: World,
  character: Id,
  phrase: Phrase,
  earlier_choices: Set<Id>?,
  offered: List<Id>,
  choices: [Id],
  wanted: Id,
  answer: [u8],
) {
  require world.scene.is_character(character), world.scene.has(wanted)
  require world.utterance(character, phrase, earlier_choices).means(:which(offered))
  require choices.has(wanted), every id in choices { offered.has(id) }
  require not world.vocabularies[wanted].nouns.is_empty()

  spec words = world.vocabularies[wanted].words()

  claim if Phrase(answer) returns parsed
      and phrase_laws.are_same_words(parsed.words, words)
      and world.resolve_answer(character, choices, answer) returns meaning {
    meaning is :present(id) | :remembered(id)
      and phrase_laws.are_same_words(world.vocabularies[id].words(), words)
  }

  own_words_pick(world, character, choices, wanted, answer)
}

// Repeating a choice as the question gave it, with any link and landmark, picks it or one that
// reads the same. It needs a noun, its landmark needs a word, and no choice or landmark may have a
// link among its words.
pub proof fn repeating_a_choice_picks_it(
  world: World,
  character: Id,
  phrase: Phrase,
  earlier_choices: Set<Id>?,
  offered: List<Id>,
  choices: [Id],
  wanted: Id,
  answer: [u8],
) {
  require world.scene.is_character(character), world.scene.has(wanted)
  require world.utterance(character, phrase, earlier_choices).means(:which(offered))
  require choices.has(wanted), every id in choices { offered.has(id) }
  require not world.vocabularies[wanted].nouns.is_empty()
  require if laws.landmark(world.minds[character], character, wanted) is some(landmark) {
    phrase_laws.words_of(world.vocabularies, landmark).size > 0
  }

  claim if Phrase(answer) returns parsed
      and world.resolve_answer(character, choices, answer) returns meaning {
    said = world.utterance(character, parsed, Set.of(choices))
    if said.repeats(wanted) and every choice in choices { not said.has_link_in_name(choice) } {
      meaning is :present(id) | :remembered(id) and said.read_alike(id, wanted)
    }
  }

  repetition_picks(world, character, choices, wanted, answer)
}

// Tests whether a character has seen the same objects in two worlds, and perceives the same, and
// those objects have the same words.
spec fn worlds_seem_alike(a: World, b: World, character: Id) -> Bool {
  require a.scene.is_character(character), b.scene.is_character(character)

  every id: Id {
    is_seen = a.minds[character].has_seen(id)
    is_present = laws.perceives(a.scene, character, id)
    is_seen == b.minds[character].has_seen(id)
      and is_present == laws.perceives(b.scene, character, id)
      and laws.perceives_in_own_room(a.scene, character, id)
        == laws.perceives_in_own_room(b.scene, character, id)
      and if is_seen or is_present { a.vocabularies.get(id) == b.vocabularies.get(id) }
  }
}

// An object that a character has never seen and can't feel makes no difference to what they mean.
// The two worlds may differ in how many of those they have, where they are and what they're called.
pub proof fn hidden_objects_make_no_difference(
  a: World,
  b: World,
  character: Id,
  choices: [Id],
  phrase: [u8],
) {
  require a.scene.is_character(character), b.scene.is_character(character)
  require worlds_seem_alike(a, b, character)
  claim if a.resolve(character, phrase) returns in_a and b.resolve(character, phrase) returns in_b {
    in_a == in_b
  }

  // An answer also goes by where they last perceived the objects that they've seen.
  spec recall_alike = secrecy.recall_alike(a.minds[character], b.minds[character])

  claim if recall_alike
      and a.resolve_answer(character, choices, phrase) returns in_a
      and b.resolve_answer(character, choices, phrase) returns in_b {
    in_a == in_b
  }

  phrases_agree(a, b, character, phrase)
  answers_agree(a, b, character, choices, phrase)
}

// While every door of a character's room is closed and opaque, what happens outside it makes no
// difference to what they see or remember. World claims the last condition of every call.
pub proof fn closed_doors_hide_everything(before: World, after: World, character: Id, room: Id) {
  require before.scene.is_character(character), after.scene.is_character(character)
  require after.scene.room_around(:on(character)) == room
  require rooms.is_sealed(after.scene, room),
    rooms.has_same_contents(before.scene, after.scene, room)
  require after.minds[character].follows_from(before.minds[character], after.scene, character)
  claim every id: Id {
    laws.can_sense(before.scene, character, :sight, id)
      == laws.can_sense(after.scene, character, :sight, id)
  }

  claim every id: Id {
    before.minds[character].recall(id) == after.minds[character].recall(id)
      and before.minds[character].has_seen(id) == after.minds[character].has_seen(id)
  }

  claim before.minds[character].last_room == after.minds[character].last_room

  rooms.sealed_room_shows_nothing(
    before.scene,
    after.scene,
    character,
    before.minds[character],
    room,
  )
}

// Moving a thing where a character can't perceive it doesn't change its landmark for them, unless
// they had none, and now see it. Finding themselves in another room may turn a door around.
// World claims the condition on their mind of every call.
pub proof fn unseen_move_keeps_landmark(before: World, after: World, character: Id, id: Id) {
  require before.scene.is_character(character), after.scene.is_character(character)
  require after.minds[character].follows_from(before.minds[character], after.scene, character)
  require not laws.locates(after.scene, character, id)
  require if before.minds[character].recall(id) is :at(:between(_, _))
      | :missing_from(:between(_, _)) {
    before.minds[character].last_room == after.minds[character].last_room
  }

  claim if before.landmark(character, id) returns earlier
      and after.landmark(character, id) returns later {
    later == earlier
      or (earlier is none
        and later is some(landmark)
        and not before.minds[character].has_seen(landmark)
        and laws.can_sense(after.scene, character, :sight, landmark))
  }
}

// A change of which a character perceives nothing alters no landmark for them, even if it moves
// them. World claims the condition on their mind of every call.
pub proof fn unperceived_change_keeps_landmarks(
  before: World,
  after: World,
  character: Id,
  id: Id,
) {
  require before.scene.is_character(character), rooms.keeps_objects(before.scene, after.scene)
  require after.minds[character].follows_from(before.minds[character], after.scene, character)
  require laws.shows_nothing_new(before.scene, after.scene, character)
  claim if before.landmark(character, id) returns earlier
      and after.landmark(character, id) returns later {
    later == earlier
  }

  learns_nothing(before, after, character, id)
}

// A hand only gets to what's in its own room, or to one of that room's doors.
pub proof fn no_hand_leaves_its_room(world: World, character: Id, id: Id) {
  claim if world.reach_barrier(character, id) returns barrier and barrier is :clear {
    world.room(character) is some(room) and laws.belongs_to(world.scene, id, room)
  }
}

// Whatever a character sees is at most one door away, and so is a light that they see it by.
pub proof fn nothing_crosses_two_doors(world: World, character: Id, id: Id) {
  spec scene = world.scene

  claim if world.visible(character) returns ids and ids.has(id) {
    world.room(character) is some(room)
      and laws.is_within_one_door(scene, id, room)
      and any light in scene.lit { laws.is_within_one_door(scene, light, room) }
  }
}
