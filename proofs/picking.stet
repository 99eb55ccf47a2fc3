// Shows that an answer with all of a choice's words settles the question, as does one that repeats
// its link and landmark too.

import ../world/phrase_laws {
  Utterance, are_among, are_same_words, fits_offer, fits_with_link_at, has_link_at, include_a_link,
  is_plainest, words_of,
}
import ../world/phrases { Meaning }
import ../world/scene { Id }

pub proof fn all_words_pick(answer: Utterance, wanted: Id, meaning: Meaning) {
  spec words = words_of(answer.vocabularies, wanted)

  require answer.means_as_answer(meaning), are_same_words(answer.phrase.words, words)
  require answer.vocabularies.get(wanted) is some(vocabulary) and not vocabulary.nouns.is_empty()
  require answer.allows(wanted), answer.mind.has_seen(wanted)
  require every id: Id {
    if answer.allows(id) {
      answer.is_present(id) == answer.is_present(wanted)
        and answer.is_here(id) == answer.is_here(wanted)
    }
  }

  claim meaning is :present(id) | :remembered(id)
    and are_same_words(words_of(answer.vocabularies, id), words)
    and (answer.has_landmark(wanted) or not answer.has_landmark(id))

  // Nothing outranks the wanted object, and whatever else fits has all of its words.
  prove words.has(answer.vocabularies[wanted].nouns[0])
  prove answer.favors(wanted)
  prove every id: Id {
    if answer.fits(id) { are_among(words, words_of(answer.vocabularies, id)) }
  }

  prove every as_phrase: Meaning {
    if answer.means(as_phrase) {
      match as_phrase {
        :unknown | :indistinct => false
        :present(id) | :remembered(id) => id == wanted
        :which(ids) => is_plainest(answer.vocabularies, ids, wanted)
      }
    }
  }
}

spec fn is_link(words: [Text]) -> Bool {
  (words.size == 1 and (words[0] == "in" or words[0] == "on" or words[0] == "to"))
    or (words.size == 2 and (words[0] == "carried" or words[0] == "worn") and words[1] == "by")
}

// Any choice that fits the repetition of another has its link, and at least its words.
proof fn fits_with_more_words(answer: Utterance, wanted: Id, at: Int, id: Id) {
  require answer.has_landmark(wanted), answer.repeats_with_link_at(wanted, at)
  require not answer.has_link_in_name(wanted), not answer.has_link_in_name(id)
  require answer.fits_by_landmark(id)
  claim answer.link(wanted) == answer.link(id)
  claim are_among(words_of(answer.vocabularies, wanted), words_of(answer.vocabularies, id))
  claim are_among(answer.landmark_words(wanted), answer.landmark_words(id))

  said = answer.phrase.words
  own = words_of(answer.vocabularies, id)
  prove not are_among(said, answer.landmark_words(id))
  prove every other_at in 0..said.size {
    if fits_with_link_at(said, own, answer.link(id), answer.landmark_words(id), other_at) {
      other_at == at and answer.link(id) == answer.link(wanted)
    }
  }
}

proof fn says_a_link(answer: Utterance, wanted: Id, at: Int) {
  require answer.has_landmark(wanted), has_link_at(answer.phrase.words, answer.link(wanted), at)
  claim is_link(answer.link(wanted)) and include_a_link(answer.phrase.words)
}

proof fn fits_its_repetition(answer: Utterance, wanted: Id, at: Int) {
  require answer.has_landmark(wanted), answer.repeats_with_link_at(wanted, at)
  require answer.allows(wanted), answer.mind.has_seen(wanted)
  require answer.landmark_words(wanted).size > 0
  claim answer.fits_by_landmark(wanted)
}

proof fn landmark_picks(answer: Utterance, wanted: Id, at: Int, meaning: Meaning) {
  require answer.means_as_answer(meaning), answer.repeats_with_link_at(wanted, at)
  require answer.allows(wanted), answer.mind.has_seen(wanted)
  require answer.has_landmark(wanted), answer.landmark_words(wanted).size > 0
  require every id: Id {
    if answer.allows(id) { not answer.has_link_in_name(id) }
  }

  claim meaning is :present(id) | :remembered(id) and answer.read_alike(id, wanted)

  // No choice has the link among its own words, so the answer is read by landmarks.
  says_a_link(answer, wanted, at)
  prove answer.means(:unknown)

  fits_its_repetition(answer, wanted, at)
  prove every id: Id {
    if answer.fits_by_landmark(id) {
      answer.link(wanted) == answer.link(id)
        and are_among(words_of(answer.vocabularies, wanted), words_of(answer.vocabularies, id))
        and are_among(answer.landmark_words(wanted), answer.landmark_words(id))
    }
  } by {
    fits_with_more_words(answer, wanted, at, id)
  }

  prove answer.has_plainest_landmark(wanted)
  prove answer.is_plainest_kept(wanted)
}

pub proof fn repetition_picks(answer: Utterance, wanted: Id, meaning: Meaning) {
  require answer.means_as_answer(meaning), answer.repeats(wanted)
  require answer.vocabularies.get(wanted) is some(vocabulary) and not vocabulary.nouns.is_empty()
  require answer.allows(wanted), answer.mind.has_seen(wanted)
  require if answer.has_landmark(wanted) { answer.landmark_words(wanted).size > 0 }
  require every id: Id {
    if answer.allows(id) {
      answer.is_present(id) == answer.is_present(wanted)
        and answer.is_here(id) == answer.is_here(wanted)
        and not answer.has_link_in_name(id)
    }
  }

  claim meaning is :present(id) | :remembered(id) and answer.read_alike(id, wanted)

  prove every at in 0..=answer.phrase.words.size {
    if answer.repeats_with_link_at(wanted, at) {
      meaning is :present(id) | :remembered(id) and answer.read_alike(id, wanted)
    }
  } by {
    if answer.has_landmark(wanted) {
      landmark_picks(answer, wanted, at, meaning)
    } else {
      all_words_pick(answer, wanted, meaning)
    }
  }
}
