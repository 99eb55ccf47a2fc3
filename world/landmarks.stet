// Reads an answer by the landmarks of a question's choices, as in "the key in the chest".

import ./memory { Mind }
import ./phrases { Phrase, Vocabulary }
import ./scene { Id, Place }

// A choice as a question gives it, which is by its own words, then its link's and its landmark's.
data Choice { id: Id, link: List<Text>, landmark: Id }

fn link_for(place: Place) -> List<Text> {
  match place {
    :offstage => []
    :inside(_) => ["in"]
    :on(_) => ["on"]
    :carried_by(_) => ["carried", "by"]
    :worn_by(_) => ["worn", "by"]
    :between(_, _) => ["to"]
  }
}

// Tests whether an answer has the form "chest", "in chest" or "key in chest".
fn fits(words: [Text], own: Vocabulary, link: [Text], landmark: Vocabulary) -> Bool {
  last_misfit =
    words.find_last_where(word => not landmark.has(word)) else return not words.is_empty()

  // A name may have the link among its words, so each place where it appears is tried.
  for at, word in words {
    end = at + link.size
    if last_misfit < end < words.size and words[at..end] == link { return true }
    if not own.has(word) { return false }
  }

  false
}

// Lists the choices that the character has seen, and that an answer fits by their landmarks.
fn fitting_choices(
  answer: Phrase,
  offered: Set<Id>,
  vocabularies: [Vocabulary],
  character: Id,
  mind: Mind,
) -> List<Choice> {
  var choices = List<Choice>()
  for id, own in vocabularies {
    if not (offered.has(id) and mind.has_seen(id)) { continue }
    place = mind.recall(id).last_place() else continue
    landmark = mind.landmark(character, id) else continue
    link = link_for(place)
    if fits(answer.words, own, link, vocabularies[landmark]) {
      choices.push(Choice { id, link, landmark })
    }
  }

  choices
}

// Lists the choices that are left once an answer has been read by their landmarks.
pub fn narrow(
  answer: Phrase,
  offered: Set<Id>,
  vocabularies: [Vocabulary],
  character: Id,
  mind: Mind,
) -> List<Id> {
  var choices = fitting_choices(answer, offered, vocabularies, character, mind)
  landmark = phrases.plainest(choices.map(choice => choice.landmark), vocabularies)
    else return choices.map(choice => choice.id)

  // This leaves only landmarks with identical words.
  choices.retain(choice => vocabularies[landmark].has_all(vocabularies[choice.landmark]))
  ids = choices.map(choice => choice.id)
  if not choices.all(choice => choice.link == choices[0].link) { return ids }
  if phrases.plainest(ids, vocabularies) is some(id) { [id] } else { ids }
}
