// Reads an answer by the landmarks of a question's choices, as in "the key in the chest".

import ../proofs/narrowing
import ./laws
import ./memory { Mind }
import ./phrase_laws { Utterance }
import ./phrases { Phrase, Vocabulary }
import ./scene { Id, Place, Scene }

// A choice as a question gives it, which is by its own words, then its link's and its landmark's.
pub data Choice { id: Id, link: List<Text>, landmark: Id }

pub spec fn Choice.describes(self, utterance: Utterance) -> Bool {
  utterance.fits_by_landmark(@id)
    and @link == utterance.link(@id)
    and laws.landmark(utterance.mind, utterance.character, @id) == @landmark
}

// Tests whether a list has just the choices before `end` that fit an answer, in order.
spec fn lists_fitting(choices: [Choice], utterance: Utterance, end: Id) -> Bool {
  every choice in choices { choice.id < end and choice.describes(utterance) }
    and every later in 0..choices.size {
      every earlier in 0..later { choices[earlier].id < choices[later].id }
    }
    and every id in 0..end {
      if utterance.fits_by_landmark(id) {
        any choice in choices { choice.id == id }
      }
    }
}

fn link_for(place: Place) -> List<Text> {
  match place {
    :offstage => []
    :inside(_) => ["in"]
    :on(_) => ["on"]
    :carried_by(_) => ["carried", "by"]
    :worn_by(_) => ["worn", "by"]
    :between(_, _) => ["to"]
  }
}

// Tests whether an answer has the form "chest", "in chest" or "key in chest".
fn fits(words: [Text], own: Vocabulary, link: [Text], landmark: Vocabulary) -> Bool {
  claim result == phrase_laws.fits_offer(words, own.words(), link, landmark.words())

  last_misfit =
    words.find_last_where(word => not landmark.has(word)) else return not words.is_empty()

  // A name may have the link among its words, so each place where it appears is tried.
  for at, word in words {
    invariant phrase_laws.are_among(words[..at], own.words())
    invariant every done in 0..at {
      not phrase_laws.fits_with_link_at(words, own.words(), link, landmark.words(), done)
    }

    end = at + link.size
    if last_misfit < end < words.size and words[at..end] == link { return true }
    if not own.has(word) { return false }
  }

  false
}

// Lists the choices that the character has seen, and that an answer fits by their landmarks.
fn fitting_choices(
  answer: Phrase,
  offered: Set<Id>,
  vocabularies: [Vocabulary],
  scene: ProofOnly<Scene>,
  character: Id,
  mind: Mind,
) -> List<Choice> {
  proved require vocabularies.size == scene.size(), mind.belongs_in(scene, character)
  spec utterance = Utterance {
    phrase: answer,
    choices: offered,
    vocabularies,
    scene,
    character,
    mind,
  }

  claim lists_fitting(result, utterance, scene.size())

  var choices = List<Choice>()
  for id, own in vocabularies {
    invariant lists_fitting(choices, utterance, id)

    if not (offered.has(id) and mind.has_seen(id)) { continue }
    place = mind.recall(id).last_place() else continue
    landmark = mind.landmark(character, id) else continue
    link = link_for(place)
    if fits(answer.words, own, link, vocabularies[landmark]) {
      choices.push(Choice { id, link, landmark })
    }
  }

  choices
}

// Lists the choices that are left once an answer has been read by their landmarks.
pub fn narrow(
  answer: Phrase,
  offered: Set<Id>,
  vocabularies: [Vocabulary],
  scene: ProofOnly<Scene>,
  character: Id,
  mind: Mind,
) -> List<Id> {
  proved require vocabularies.size == scene.size(), mind.belongs_in(scene, character)
  spec utterance = Utterance {
    phrase: answer,
    choices: offered,
    vocabularies,
    scene,
    character,
    mind,
  }

  claim utterance.leaves(result)

  fitting = fitting_choices(answer, offered, vocabularies, scene, character, mind)
  landmarks = fitting.map(choice => choice.landmark)
  proof narrowing.finds_plainest_landmarks(utterance, fitting, landmarks)
  landmark = phrases.plainest(landmarks, vocabularies) else {
    all = ids_of(fitting)
    proof narrowing.leaves_all_that_fit(utterance, all)
    return all
  }

  // This leaves only landmarks with identical words.
  kept = fitting.filter(choice => vocabularies[landmark].has_all(vocabularies[choice.landmark]))
  prove every choice in fitting {
    kept.has(choice) == utterance.has_plainest_landmark(choice.id)
  }

  ids = ids_of(kept)
  prove laws.is_increasing(ids)
  proof narrowing.links_decide(utterance, kept, ids)
  if not kept.all(choice => choice.link == kept[0].link) { return ids }
  if phrases.plainest(ids, vocabularies) is some(id) { [id] } else { ids }
}

fn ids_of(choices: [Choice]) -> List<Id> {
  claim result.size == choices.size and every at, choice in choices { result[at] == choice.id }
  claim every id: Id {
    result.has(id) == any choice in choices { choice.id == id }
  }

  choices.map(choice => choice.id)
}
