// Says exactly what a phrase means, for the claims on `resolve` and `resolve_answer`. None of this
// is built. It's kept apart from the code that it checks, and shouldn't be merged with it.

import ./laws
import ./memory { Mind }
import ./phrases { Meaning, Phrase, Vocabulary }
import ./scene { Id, Scene }

// Tests whether a word is one of those typed that an object has to answer to.
pub spec fn counts(word: Text, typed: [Text]) -> Bool {
  any at in 0..typed.size {
    is_article = word == "the" or word == "an" or (word == "a" and at == 0)
    typed[at] == word and (not is_article or at == typed.size - 1)
  }
}

pub spec fn are_among(words: [Text], others: [Text]) -> Bool {
  every word in words { others.has(word) }
}

pub spec fn are_same_words(a: [Text], b: [Text]) -> Bool { are_among(a, b) and are_among(b, a) }

// A phrase, and the circumstances in which a character says it.
pub spec data Utterance {
  phrase: Phrase,
  // If it answers a question, these are the objects that were offered.
  choices: Set<Id>?,
  vocabularies: List<Vocabulary>,
  scene: Scene,
  character: Id,
  mind: Mind,
}

pub spec fn Utterance.fits(self, id: Id) -> Bool {
  vocabulary = @vocabularies.get(id) else return false
  @phrase.words.size > 0 and every word in @phrase.words {
    vocabulary.nouns.has(word) or vocabulary.adjectives.has(word)
  }
}

pub spec fn Utterance.uses_noun_of(self, id: Id) -> Bool {
  vocabulary = @vocabularies.get(id) else return false
  any word in @phrase.words { vocabulary.nouns.has(word) }
}

pub spec fn Utterance.is_present(self, id: Id) -> Bool { laws.perceives(@scene, @character, id) }

pub spec fn Utterance.is_here(self, id: Id) -> Bool {
  laws.perceives_in_own_room(@scene, @character, id)
}

pub spec fn Utterance.allows(self, id: Id) -> Bool {
  if @choices is some(offered) { offered.has(id) } else { true }
}

pub spec fn Utterance.could_mean(self, id: Id) -> Bool {
  @allows(id) and @fits(id) and (@mind.has_seen(id) or @is_present(id))
}

// Being named by a noun outweighs all else, then being present, then being present in the
// character's own room, and last having been seen.
pub spec fn rank(is_named_by_noun: Bool, is_present: Bool, is_here: Bool, is_seen: Bool) -> Int {
  (if is_named_by_noun { 8 } else { 0 })
    + (if is_present { 4 } else { 0 })
    + (if is_here { 2 } else { 0 })
    + (if is_seen { 1 } else { 0 })
}

pub spec fn Utterance.rank_of(self, id: Id) -> Int {
  rank(@uses_noun_of(id), @is_present(id), @is_here(id), @mind.has_seen(id))
}

// Tests whether the phrase could mean an object, and couldn't mean one that ranks higher.
pub spec fn Utterance.favors(self, id: Id) -> Bool {
  @could_mean(id) and every other: Id {
    if @could_mean(other) { @rank_of(other) <= @rank_of(id) }
  }
}

pub spec fn Utterance.favors_only(self, id: Id) -> Bool {
  @favors(id) and every other: Id {
    if @favors(other) { other == id }
  }
}

pub spec fn Utterance.means(self, meaning: Meaning) -> Bool {
  match meaning {
    :unknown => every id: Id { not @could_mean(id) }
    :present(id) => @favors_only(id) and @is_present(id)
    :remembered(id) => @favors_only(id) and not @is_present(id)
    :which(ids) => ids.size >= 2
      and laws.is_increasing(ids)
      and every id in ids { @favors(id) and @mind.has_seen(id) }
      and every id: Id {
        if @favors(id) { ids.has(id) }
      }
    :indistinct => any id: Id {
      @favors(id) and not @mind.has_seen(id) and any other: Id { other != id and @favors(other) }
    }
  }
}

// Tests whether one of some objects has no word that any of the others lacks.
pub spec fn is_plainest(vocabularies: [Vocabulary], ids: [Id], id: Id) -> Bool {
  ids.has(id) and every other in ids {
    are_among(words_of(vocabularies, id), words_of(vocabularies, other))
  }
}

pub spec fn words_of(vocabularies: [Vocabulary], id: Id) -> [Text] {
  vocabulary = vocabularies.get(id) else return []
  vocabulary.words()
}

// An answer goes by the choices' own words if it could mean any of them so, and else by landmarks.
pub spec fn Utterance.means_as_answer(self, meaning: Meaning) -> Bool {
  if @means(:unknown) { @means_by_landmark(meaning) } else { @means_by_own_words(meaning) }
}

// An answer means what it would as a phrase, unless that's a question with a plainest object. Then
// it means that one, or the one that wins the tie if there are several.
pub spec fn Utterance.means_by_own_words(self, meaning: Meaning) -> Bool {
  any as_phrase: Meaning { @means(as_phrase) and @settles(as_phrase, meaning) }
}

pub spec fn Utterance.settles(self, as_phrase: Meaning, meaning: Meaning) -> Bool {
  :which(ids) = as_phrase else return meaning == as_phrase
  if meaning is :present(id) | :remembered(id) {
    (meaning is :present(_)) == @is_present(id)
      and is_plainest(@vocabularies, ids, id)
      and every other in ids {
        if is_plainest(@vocabularies, ids, other) { wins_tie(@mind, @character, id, other) }
      }
  } else {
    meaning == as_phrase and every id in ids { not is_plainest(@vocabularies, ids, id) }
  }
}

// Those with no landmark come first, and then the lowest id.
pub spec fn wins_tie(mind: Mind, character: Id, id: Id, other: Id) -> Bool {
  is_bare = laws.landmark(mind, character, id) is none
  if is_bare == (laws.landmark(mind, character, other) is none) { id <= other } else { is_bare }
}

pub spec fn Utterance.has_landmark(self, id: Id) -> Bool {
  laws.landmark(@mind, @character, id) is not none
}

// Returns the words that a question puts between a choice and its landmark, if it has one.
pub spec fn Utterance.link(self, id: Id) -> [Text] {
  if not @has_landmark(id) { return [] }
  :at(place) | :missing_from(place) = @mind.recall(id) else return []
  match place {
    :offstage => []
    :inside(_) => ["in"]
    :on(_) => ["on"]
    :carried_by(_) => ["carried", "by"]
    :worn_by(_) => ["worn", "by"]
    :between(_, _) => ["to"]
  }
}

pub spec fn Utterance.landmark_words(self, id: Id) -> [Text] {
  landmark = laws.landmark(@mind, @character, id) else return []
  words_of(@vocabularies, landmark)
}

pub spec fn has_link_at(said: [Text], link: [Text], at: Int) -> Bool {
  0 <= at and at + link.size <= said.size and said[at..at + link.size] == link
}

// Tests whether what's said is any of a choice's own words, then its link, and then one or more of
// its landmark's.
pub spec fn fits_with_link_at(
  said: [Text],
  own: [Text],
  link: [Text],
  landmark: [Text],
  at: Int,
) -> Bool {
  end = at + link.size
  has_link_at(said, link, at)
    and end < said.size
    and every i in 0..at { own.has(said[i]) }
    and every i in end..said.size { landmark.has(said[i]) }
}

pub spec fn fits_offer(said: [Text], own: [Text], link: [Text], landmark: [Text]) -> Bool {
  opaque
  (said.size > 0 and are_among(said, landmark))
    or any at in 0..said.size { fits_with_link_at(said, own, link, landmark, at) }
}

pub spec fn Utterance.fits_by_landmark(self, id: Id) -> Bool {
  @allows(id)
    and @mind.has_seen(id)
    and @has_landmark(id)
    and fits_offer(@phrase.words, words_of(@vocabularies, id), @link(id), @landmark_words(id))
}

// Tests whether a choice fits, and its landmark has no word that another fitting one's lacks.
pub spec fn Utterance.has_plainest_landmark(self, id: Id) -> Bool {
  @fits_by_landmark(id) and every other: Id {
    if @fits_by_landmark(other) { are_among(@landmark_words(id), @landmark_words(other)) }
  }
}

// The choices with the plainest landmarks are kept, or all that fit if there are none.
pub spec fn Utterance.keeps(self, id: Id) -> Bool {
  @has_plainest_landmark(id)
    or (@fits_by_landmark(id) and every other: Id { not @has_plainest_landmark(other) })
}

// Tests whether all the kept choices have one's link and landmark words, and all of its own words.
pub spec fn Utterance.is_plainest_kept(self, id: Id) -> Bool {
  @keeps(id) and every other: Id {
    if @keeps(other) {
      @link(id) == @link(other)
        and are_same_words(@landmark_words(id), @landmark_words(other))
        and are_among(words_of(@vocabularies, id), words_of(@vocabularies, other))
    }
  }
}

// Tests whether landmarks leave just some choices. That's the first of the plainest that are kept,
// or all that are kept if none is plainest.
pub spec fn Utterance.leaves(self, ids: [Id]) -> Bool {
  if ids is [id] {
    @is_plainest_kept(id) and every other: Id {
      if @is_plainest_kept(other) { id <= other }
    }
  } else {
    laws.is_increasing(ids)
      and every id: Id { ids.has(id) == @keeps(id) and not @is_plainest_kept(id) }
  }
}

pub spec fn Utterance.means_by_landmark(self, meaning: Meaning) -> Bool {
  match meaning {
    :unknown => every id: Id { not @fits_by_landmark(id) }
    :present(id) => @leaves([id]) and @is_present(id)
    :remembered(id) => @leaves([id]) and not @is_present(id)
    :which(ids) => @leaves(ids) and ids.size >= 2
    :indistinct => false
  }
}

// Tests whether an answer is all of a choice's words, and then any link and all of its landmark's.
pub spec fn Utterance.repeats(self, id: Id) -> Bool {
  any at in 0..=@phrase.words.size { @repeats_with_link_at(id, at) }
}

pub spec fn Utterance.repeats_with_link_at(self, id: Id, at: Int) -> Bool {
  has_link_at(@phrase.words, @link(id), at)
    and are_same_words(@phrase.words[..at], words_of(@vocabularies, id))
    and are_same_words(@phrase.words[at + @link(id).size..], @landmark_words(id))
}

// Tests whether a question would describe two choices in the same words.
pub spec fn Utterance.read_alike(self, a: Id, b: Id) -> Bool {
  are_same_words(words_of(@vocabularies, a), words_of(@vocabularies, b))
    and @link(a) == @link(b)
    and are_same_words(@landmark_words(a), @landmark_words(b))
}

pub spec fn include_a_link(words: [Text]) -> Bool {
  words.has("in")
    or words.has("on")
    or words.has("to")
    or (words.has("by") and (words.has("carried") or words.has("worn")))
}

// Tests whether a link could be taken for part of a choice's name, or its landmark's.
pub spec fn Utterance.has_link_in_name(self, id: Id) -> Bool {
  include_a_link(words_of(@vocabularies, id)) or include_a_link(@landmark_words(id))
}
