// Reads an answer by the landmarks of a question's choices, as in "the key in the chest".

import ./laws
import ./memory { Mind }
import ./phrase_laws { Utterance }
import ./phrases { Phrase, Vocabulary }
import ./scene { Id, Place, Scene }

// A choice as a question gives it, which is by its own words, then its link's and its landmark's.
data Choice { id: Id, link: List<Text>, landmark: Id }

spec fn Choice.describes(self, utterance: Utterance) -> Bool {
  utterance.fits_by_landmark(@id)
    and @link == utterance.link(@id)
    and laws.landmark(utterance.mind, utterance.character, @id) == @landmark
}

// Tests whether a list has each choice that fits an answer, in order.
spec fn lists_fitting(choices: [Choice], utterance: Utterance, end: Id) -> Bool {
  every choice in choices { choice.id < end and choice.describes(utterance) }
    and every later in 0..choices.size {
      every earlier in 0..later { choices[earlier].id < choices[later].id }
    }
    and every id in 0..end {
      if utterance.fits_by_landmark(id) {
        any choice in choices { choice.id == id }
      }
    }
}

fn link_for(place: Place) -> List<Text> {
  match place {
    :offstage => []
    :inside(_) => ["in"]
    :on(_) => ["on"]
    :carried_by(_) => ["carried", "by"]
    :worn_by(_) => ["worn", "by"]
    :between(_, _) => ["to"]
  }
}

// Tests whether an answer has the form "chest", "in chest" or "key in chest".
fn fits(words: [Text], own: Vocabulary, link: [Text], landmark: Vocabulary) -> Bool {
  claim result == phrase_laws.fits_offer(words, own.words(), link, landmark.words())

  last_misfit =
    words.find_last_where(word => not landmark.has(word)) else return not words.is_empty()

  // A name may have the link among its words, so each place where it appears is tried.
  for at, word in words {
    invariant phrase_laws.are_among(words[..at], own.words())
    invariant every done in 0..at {
      not phrase_laws.fits_with_link_at(words, own.words(), link, landmark.words(), done)
    }

    end = at + link.size
    if last_misfit < end < words.size and words[at..end] == link { return true }
    if not own.has(word) { return false }
  }

  false
}

// Lists the choices that the character has seen, and that an answer fits by their landmarks.
fn fitting_choices(
  answer: Phrase,
  offered: Set<Id>,
  vocabularies: [Vocabulary],
  scene: ProofOnly<Scene>,
  character: Id,
  mind: Mind,
) -> List<Choice> {
  proved require vocabularies.size == scene.size(), mind.belongs_in(scene, character)
  spec utterance = Utterance {
    phrase: answer,
    choices: offered,
    vocabularies,
    scene,
    character,
    mind,
  }

  claim lists_fitting(result, utterance, scene.size())

  var choices = List<Choice>()
  for id, own in vocabularies {
    invariant lists_fitting(choices, utterance, id)

    if not (offered.has(id) and mind.has_seen(id)) { continue }
    place = mind.recall(id).last_place() else continue
    landmark = mind.landmark(character, id) else continue
    link = link_for(place)
    if fits(answer.words, own, link, vocabularies[landmark]) {
      choices.push(Choice { id, link, landmark })
    }
  }

  choices
}

// Lists the choices that are left once an answer has been read by their landmarks.
pub fn narrow(
  answer: Phrase,
  offered: Set<Id>,
  vocabularies: [Vocabulary],
  scene: ProofOnly<Scene>,
  character: Id,
  mind: Mind,
) -> List<Id> {
  proved require vocabularies.size == scene.size(), mind.belongs_in(scene, character)
  spec utterance = Utterance {
    phrase: answer,
    choices: offered,
    vocabularies,
    scene,
    character,
    mind,
  }

  claim utterance.leaves(result)

  fitting = fitting_choices(answer, offered, vocabularies, scene, character, mind)
  landmarks = fitting.map(choice => choice.landmark)
  prove every choice in fitting { landmarks.has(choice.landmark) }
  prove every choice in fitting {
    utterance.has_plainest_landmark(choice.id)
      == phrase_laws.is_plainest(vocabularies, landmarks, choice.landmark)
  }

  landmark = phrases.plainest(landmarks, vocabularies) else {
    prove every id: Id { not utterance.has_plainest_landmark(id) }
    prove every id: Id { utterance.keeps(id) == utterance.fits_by_landmark(id) }
    prove every id: Id { not utterance.is_plainest_kept(id) }
    prove fitting.size != 1
    return ids_of(fitting)
  }

  // This leaves only landmarks with identical words.
  kept = fitting.filter(choice => vocabularies[landmark].has_all(vocabularies[choice.landmark]))
  ids = ids_of(kept)
  prove not kept.is_empty()
  prove laws.is_increasing(ids)
  prove every choice in fitting {
    kept.has(choice) == utterance.has_plainest_landmark(choice.id)
  }

  prove every id: Id { ids.has(id) == utterance.has_plainest_landmark(id) }
  prove every id: Id { ids.has(id) == utterance.keeps(id) }
  if not kept.all(choice => choice.link == kept[0].link) {
    prove every choice in kept {
      utterance.keeps(choice.id) and choice.link == utterance.link(choice.id)
    }

    prove every id: Id { not utterance.is_plainest_kept(id) }
    return ids
  }

  prove every id in ids { utterance.link(id) == kept[0].link }
  prove every id: Id {
    utterance.is_plainest_kept(id) == phrase_laws.is_plainest(vocabularies, ids, id)
  }

  if phrases.plainest(ids, vocabularies) is some(id) { [id] } else { ids }
}

fn ids_of(choices: [Choice]) -> List<Id> {
  claim result.size == choices.size and every at, choice in choices { result[at] == choice.id }
  claim every id: Id {
    result.has(id) == any choice in choices { choice.id == id }
  }

  choices.map(choice => choice.id)
}
