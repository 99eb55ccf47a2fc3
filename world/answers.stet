// Works out which of a question's choices an answer means. It goes by their own words, as in "the
// brass", and then by their landmarks, as in "the key in the chest".

import ../proofs/narrowing
import ./laws
import ./phrase_laws { Utterance }
import ./phrases { Meaning, Phrase, Speaker, Vocabulary }
import ./scene { Id, Place }

// Reads an answer as a phrase, but doesn't ask again if one of the choices that are left is the
// plainest. An answer that fits no choice's own words is read by their landmarks.
pub fn meaning(speaker: Speaker, answer: Phrase, offered: Set<Id>) -> Meaning {
  claim speaker.utterance(answer, offered).means_as_answer(result)
  claim result.reveals_nothing(speaker.scene, speaker.character, speaker.mind)

  left: List<Id> = match phrases.meaning(speaker, answer, offered) {
    :unknown => narrow(speaker, answer, offered)
    :which(ids) => if plainest_choice(speaker, ids) is some(id) { [id] } else { ids }
    settled => return settled
  }

  match left {
    [] => :unknown
    [id] => if speaker.perceives(id) { :present(id) } else { :remembered(id) }
    else => :which(left)
  }
}

// Returns the first of some objects that has no word which another of them lacks.
fn plainest(ids: [Id], vocabularies: [Vocabulary]) -> Id? {
  proved require every id in ids { 0 <= id < vocabularies.size }
  claim if result is some(found) { phrase_laws.is_plainest(vocabularies, ids, found) }
  claim every id in ids {
    if phrase_laws.is_plainest(vocabularies, ids, id) {
      result is some(found) and if laws.is_increasing(ids) { found <= id }
    }
  }

  // The first that qualifies displaces whatever came before it, and is never displaced itself. So
  // there's no need to compare every pair.
  var best = try ids.first()
  for at, id in ids {
    invariant ids.has(best)
    invariant every done in 0..at {
      if phrase_laws.is_plainest(vocabularies, ids, ids[done]) {
        phrase_laws.is_plainest(vocabularies, ids, best)
          and if laws.is_increasing(ids) { best <= ids[done] }
      }
    }

    invariant if laws.is_increasing(ids) {
      every rest in at..ids.size { best <= ids[rest] }
    }

    if not vocabularies[id].has_all(vocabularies[best]) { best = id }
  }

  if ids.all(id => vocabularies[id].has_all(vocabularies[best])) { best } else { none }
}

// Like `plainest`, but of several with the same words, those with no landmark come first. They were
// offered by those words alone, so no other answer could pick them.
fn plainest_choice(speaker: Speaker, ids: [Id]) -> Id? {
  proved require laws.is_increasing(ids), every id in ids { 0 <= id < speaker.vocabularies.size }
  claim if result is some(found) { phrase_laws.is_plainest(speaker.vocabularies, ids, found) }
  claim every id in ids {
    if phrase_laws.is_plainest(speaker.vocabularies, ids, id) {
      result is some(found) and phrase_laws.wins_tie(speaker.mind, speaker.character, found, id)
    }
  }

  first = try plainest(ids, speaker.vocabularies)
  for id in ids {
    if speaker.landmark(id) is not none { continue }
    if speaker.vocabularies[first].has_all(speaker.vocabularies[id]) { return id }
  }

  first
}

// A choice as a question gives it, which is by its own words, then its link's and its landmark's.
pub data Choice { id: Id, link: List<Text>, landmark: Id }

pub spec fn Choice.describes(self, utterance: Utterance) -> Bool {
  utterance.fits_by_landmark(@id)
    and @link == utterance.link(@id)
    and laws.landmark(utterance.mind, utterance.character, @id) == @landmark
}

// Tests whether a list has just the choices before `end` that fit an answer, in order.
spec fn lists_fitting(choices: [Choice], utterance: Utterance, end: Id) -> Bool {
  every choice in choices { choice.id < end and choice.describes(utterance) }
    and laws.is_increasing(ids_of(choices))
    and every id in 0..end {
      if utterance.fits_by_landmark(id) {
        any choice in choices { choice.id == id }
      }
    }
}

fn link_for(place: Place) -> List<Text> {
  match place {
    :offstage => []
    :inside(_) => ["in"]
    :on(_) => ["on"]
    :carried_by(_) => ["carried", "by"]
    :worn_by(_) => ["worn", "by"]
    :between(_, _) => ["to"]
  }
}

// Tests whether an answer has the form "chest", "in chest" or "key in chest".
fn fits(words: [Text], own: Vocabulary, link: [Text], landmark: Vocabulary) -> Bool {
  claim result == phrase_laws.fits_offer(words, own.words(), link, landmark.words())

  last_misfit =
    words.find_last_where(word => not landmark.has(word)) else return not words.is_empty()

  // A name may have the link among its words, so each place where it appears is tried.
  for at, word in words {
    invariant phrase_laws.are_among(words[..at], own.words())
    invariant every done in 0..at {
      not phrase_laws.fits_with_link_at(words, own.words(), link, landmark.words(), done)
    }

    end = at + link.size
    if last_misfit < end < words.size and words[at..end] == link { return true }
    if not own.has(word) { return false }
  }

  false
}

// Lists the choices that the speaker has seen, and that an answer fits by their landmarks.
fn fitting_choices(speaker: Speaker, answer: Phrase, offered: Set<Id>) -> List<Choice> {
  spec utterance = speaker.utterance(answer, offered)
  claim lists_fitting(result, utterance, speaker.scene.size())

  var choices = List<Choice>()
  for id, own in speaker.vocabularies {
    invariant lists_fitting(choices, utterance, id)

    if not (offered.has(id) and speaker.mind.has_seen(id)) { continue }
    place = speaker.mind.recall(id).last_place() else continue
    landmark = speaker.landmark(id) else continue
    link = link_for(place)
    if fits(answer.words, own, link, speaker.vocabularies[landmark]) {
      choices.push(Choice { id, link, landmark })
    }
  }

  choices
}

// Lists the choices that are left once an answer has been read by their landmarks.
fn narrow(speaker: Speaker, answer: Phrase, offered: Set<Id>) -> List<Id> {
  spec utterance = speaker.utterance(answer, offered)
  claim utterance.leaves(result)

  fitting = fitting_choices(speaker, answer, offered)
  kept = with_plainest_landmarks(fitting, speaker.vocabularies)
  proof narrowing.finds_plainest_landmarks(utterance, fitting)
  prove every choice in fitting {
    kept.has(choice) == utterance.has_plainest_landmark(choice.id)
  }

  if kept.is_empty() {
    all = ids_of(fitting)
    proof narrowing.leaves_all_that_fit(utterance, all)
    return all
  }

  ids = ids_of(kept)
  prove laws.is_increasing(ids)
  proof narrowing.links_decide(utterance, kept, ids)
  if not kept.all(choice => choice.link == kept[0].link) { return ids }
  if plainest(ids, speaker.vocabularies) is some(id) { [id] } else { ids }
}

// Keeps the choices whose landmark has no word that another's lacks, of which there may be none.
fn with_plainest_landmarks(choices: [Choice], vocabularies: [Vocabulary]) -> List<Choice> {
  proved require every choice in choices { 0 <= choice.landmark < vocabularies.size }
  spec landmarks = choices.map(choice => choice.landmark)
  claim if laws.is_increasing(ids_of(choices)) { laws.is_increasing(ids_of(result)) }
  claim every choice: Choice {
    result.has(choice)
      == (choices.has(choice) and phrase_laws.is_plainest(vocabularies, landmarks, choice.landmark))
  }

  landmark = plainest(choices.map(choice => choice.landmark), vocabularies) else return []

  // Any other that qualifies has identical words.
  choices.filter(choice => vocabularies[landmark].has_all(vocabularies[choice.landmark]))
}

fn ids_of(choices: [Choice]) -> List<Id> {
  claim result.size == choices.size and every at, choice in choices { result[at] == choice.id }
  claim every id: Id {
    result.has(id) == any choice in choices { choice.id == id }
  }

  choices.map(choice => choice.id)
}
