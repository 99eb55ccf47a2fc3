// A slow, plain model of a world. It floods outward from a character over the surfaces of objects,
// and has everyone perceive after every change. It shares some types with the library, but calls
// none of its code, and shouldn't be merged with it.

import ../../world/memory { Memory }
import ../../world/phrases { Meaning }
import ../../world/scene { Id, Kind, Place, Traits }
import ../../world/senses { Barrier, Sense }

// There are few words, and each can be a noun or an adjective, so that phrases often fit several
// objects in different ways. "a" is also an article, and the last six make up the links.
pub type Word = box | key | iron | a | the | inside | on | to | carried | worn | by

pub data Prop { traits: Traits, nouns: List<Word> = [], adjectives: List<Word> = [] }

pub type Surface = outer(Id) | inner(Id) | doorway(Id, Id)

pub data Model {
  props: List<Prop> = [],
  places: List<Place> = [],
  is_closed: List<Bool> = [],
  is_lit: List<Bool> = [],
  // Each key is a character and an object.
  seen: Set<(Id, Id)> = Set(),
  memories: Map<(Id, Id), Memory> = Map(),
  // Each key is a character.
  last_rooms: Map<Id, Id> = Map(),
}

pub fn Model.ids(self) -> List<Id> { List.filled_by(@props.size, id => id) }

fn Model.is_kind(self, id: Id, kind: Kind) -> Bool { @props.get(id)?.traits.kind == kind }

fn Model.is_container(self, id: Id) -> Bool {
  @is_kind(id, :opaque_container) or @is_kind(id, :transparent_container)
}

fn Model.is_door(self, id: Id) -> Bool {
  @is_kind(id, :opaque_door) or @is_kind(id, :transparent_door)
}

pub fn Model.rooms(self) -> List<Id> { @ids().filter(id => @is_kind(id, :room)) }

pub fn Model.characters(self) -> List<Id> { @ids().filter(id => @is_kind(id, :character)) }

fn surface_at(place: Place) -> Surface? {
  match place {
    :offstage => none
    :between(a, b) => :doorway(a, b)
    :inside(id) => :inner(id)
    :on(id) | :carried_by(id) | :worn_by(id) => :outer(id)
  }
}

// Returns the first barrier on the way to each surface that's connected with another. It gets to
// a room's doorways and the doors in them, but never out on the other side.
fn Model.flood(self, start: Surface, sense: Sense) -> Map<Surface, Barrier> {
  var found = Map<Surface, Barrier>(), pending: List<(Surface, Barrier)> = [(start, :clear)]
  while pending.pop() is some((surface, barrier)) {
    if found.has(surface) { continue }
    found[surface] = barrier

    for other, place in @places {
      if surface_at(place) == surface { pending.push((:outer(other), barrier)) }
    }

    (id, other_side) = match surface {
      :doorway(_, _) => continue
      :outer(owner) => (owner, Surface.inner(owner))
      :inner(owner) => (owner, Surface.outer(owner))
    }

    blocks =
      @is_closed[id] and @is_container(id) and (sense is :reach or @is_kind(id, :opaque_container))
    pending.push((other_side, if blocks and barrier is :clear { :closed(id) } else { barrier }))
    if surface is :outer(_) and surface_at(@places[id]) is some(under) {
      pending.push((under, barrier))
    }

    if surface is :inner(_) and @is_kind(id, :room) {
      for other in @rooms() {
        if other != id {
          pending.push((:doorway(min(id, other), max(id, other)), barrier))
        }
      }
    }
  }

  found
}

fn is_clear(flood: Map<Surface, Barrier>, id: Id) -> Bool {
  flood.get(:outer(id)) == :clear or flood.get(:inner(id)) == :clear
}

// Lists each door of a room, with the room behind it.
fn Model.exits(self, room: Id) -> List<(Id, Id)> {
  @ids().filter_map(door => match @places[door] {
    :between(a, b) if a == room => (door, b)
    :between(a, b) if b == room => (door, a)
    else => none
  })
}

fn Model.is_see_through(self, door: Id) -> Bool {
  not @is_closed[door] or @is_kind(door, :transparent_door)
}

// Floods outward from each light, and once more from behind each door that it gets to.
fn Model.lit_surfaces(self) -> Set<Surface> {
  var lit = Set<Surface>()
  for light in @ids().filter(id => @is_lit[id]) {
    var starts: List<Surface> = [:outer(light), :inner(light)]
    if @places[light] is :between(a, b) {
      starts = [:inner(a), :inner(b)]
    } else {
      around = @flood(:outer(light), :sight)
      for room in @rooms().filter(id => is_clear(around, id)) {
        for (door, far) in @exits(room) {
          if @is_see_through(door) { starts.push(:inner(far)) }
        }
      }
    }

    for start in starts {
      for surface, barrier in @flood(start, :sight) {
        if barrier is :clear { lit.add(surface) }
      }
    }
  }

  lit
}

// What one of a character's senses gets to, in their own room and in its neighbors.
pub data View {
  flood: Map<Surface, Barrier>,
  next_door: Map<Surface, Barrier> = Map(),
  is_in_play: Bool,
  is_dark: Bool = false,
}

pub fn Model.view(self, character: Id, sense: Sense) -> View {
  flood = @flood(:outer(character), sense)
  room = @rooms().first_where(id => flood.has(:inner(id)))
    else return View { flood, is_in_play: false }
  if sense is :reach { return View { flood, is_in_play: true } }

  lit = @lit_surfaces()
  var next_door = Map<Surface, Barrier>()
  for (_, far) in @exits(room) {
    doors = @exits(room).filter(exit => exit.1 == far).map(exit => exit.0)
    on_the_way: List<Barrier> = [
      flood[:inner(room)],
      if doors.any(door => @is_see_through(door)) { :clear } else { :closed(doors[0]) },
      if lit.has(:inner(far)) { :clear } else { :darkness },
    ]

    for surface, last in @flood(:inner(far), :sight) {
      if surface is :inner(id) | :outer(id) and not @is_door(id) {
        next_door[surface] = on_the_way.first_where(barrier => barrier is not :clear) else last
      }
    }
  }

  View { flood, next_door, is_in_play: true, is_dark: not lit.has(:outer(character)) }
}

pub fn View.barrier(self, id: Id) -> Barrier {
  if not @is_in_play { return :elsewhere }
  first = @first_barrier(:outer(id)) else return :elsewhere
  if @is_dark { :darkness } else if is_clear(@flood, id) { :clear } else { first }
}

fn View.first_barrier(self, surface: Surface) -> Barrier? {
  @flood.get(surface) else @next_door.get(surface)
}

pub fn View.barrier_at(self, surface: Surface) -> Barrier {
  if @is_in_play and @flood.get(surface) is some(barrier) { barrier } else { :elsewhere }
}

fn View.shows_place(self, place: Place) -> Bool {
  not @is_dark and surface_at(place) is some(surface) and @first_barrier(surface) == :clear
}

fn is_held(place: Place, character: Id) -> Bool {
  place == :carried_by(character) or place == :worn_by(character)
}

pub fn Model.perceive(edit self, character: Id, sight: View) {
  if not sight.is_in_play { return }
  for room in @rooms() {
    is_seen_around = sight.flood.has(:inner(room)) and sight.barrier(room) is :clear
    if is_seen_around or @places[character] == :inside(room) { @last_rooms[character] = room }
  }

  for id, place in @places {
    key = (character, id)
    if sight.barrier(id) is :clear { @seen.add(key) }
    if @memories.get(key) is some(:at(was))
        and (sight.shows_place(was) or is_held(was, character)) {
      @memories[key] = :missing_from(was)
    }

    if sight.shows_place(place) or is_held(place, character) or id == character {
      @memories[key] = :at(place)
    }
  }
}

pub fn Model.landmark(self, character: Id, id: Id) -> Id? {
  memory = try @memories.get((character, id))
  :at(place) | :missing_from(place) = memory else return none
  candidates: List<Id> = match try surface_at(place) {
    :doorway(a, b) => [a, b].filter(room => @last_rooms.get(character) != room)
    :inner(holder) | :outer(holder) => [holder]
  }

  landmark = try candidates.min()
  if @seen.has((character, landmark)) or landmark == character { landmark } else { none }
}

fn without_articles(phrase: [Word]) -> List<Word> {
  var words = List<Word>()
  for at, word in phrase {
    is_article = word is :the or (word is :a and at == 0)
    if not is_article or at == phrase.size - 1 { words.push(word) }
  }

  words
}

fn Model.is_felt(self, character: Id, sight: View, id: Id) -> Bool {
  is_under = surface_at(@places[character]) is some(:inner(owner) | :outer(owner)) and owner == id
  sight.is_in_play and (id == character or is_held(@places[id], character) or is_under)
}

pub fn Model.meaning(self, character: Id, sight: View, choices: [Id], phrase: [Word]) -> Meaning {
  words = without_articles(phrase)
  var best = List<Id>(), best_rank = (false, false, false, false)
  for id, prop in @props {
    if not choices.has(id) { continue }
    is_seen = @seen.has((character, id))
    is_felt = @is_felt(character, sight, id)
    misfits = words.count(word => not (prop.nouns + prop.adjectives).has(word))
    if not (is_seen or is_felt) or words.is_empty() or misfits > 0 { continue }

    nouns_used = prop.nouns.count(noun => words.has(noun))
    is_present = is_felt or sight.barrier(id) is :clear
    rank = (nouns_used > 0, is_present, is_present and sight.flood.has(:outer(id)), is_seen)
    if rank > best_rank {
      best.clear()
      best_rank = rank
    }

    if rank == best_rank { best.push(id) }
  }

  (_, are_present, _, are_seen) = best_rank
  if best.is_empty() { return :unknown }
  if best.size > 1 {
    return if are_seen { :which(best) } else { :indistinct }
  }

  if are_present { :present(best[0]) } else { :remembered(best[0]) }
}

fn Model.words(self, id: Id) -> Set<Word> { Set.of(@props[id].nouns + @props[id].adjectives) }

fn Model.link(self, character: Id, id: Id) -> List<Word> {
  :at(place) | :missing_from(place) = @memories[(character, id)] else return []
  match place {
    :offstage => []
    :inside(_) => [:inside]
    :on(_) => [:on]
    :carried_by(_) => [:carried, :by]
    :worn_by(_) => [:worn, :by]
    :between(_, _) => [:to]
  }
}

data Offer { id: Id, words: Set<Word>, link: List<Word>, landmark_words: Set<Word> }

fn is_part(said: [Word], name: Set<Word>) -> Bool {
  said.size >= 1 and said.all(word => name.has(word))
}

fn Offer.fits(self, said: [Word]) -> Bool {
  for end in 0..=said.size {
    if not is_part(said[end..], @landmark_words) { continue }
    if end == 0 or said[..end] == @link { return true }
    for start in 0..end {
      if is_part(said[..start], @words) and said[start..end] == @link { return true }
    }
  }

  false
}

fn Model.plainest(self, ids: [Id]) -> List<Id> {
  ids.filter(id => ids.all(other => @words(other).has_all(@words(id))))
}

fn Model.answer_by_landmark(
  self,
  character: Id,
  sight: View,
  choices: [Id],
  said: [Word],
) -> Meaning {
  var fitting = List<Offer>()
  for id in @ids().filter(id => choices.has(id) and @seen.has((character, id))) {
    landmark = @landmark(character, id) else continue
    offer = Offer {
      id,
      words: @words(id),
      link: @link(character, id),
      landmark_words: @words(landmark),
    }

    if offer.fits(said) { fitting.push(offer) }
  }

  var kept = fitting.filter(a => fitting.all(b => b.landmark_words.has_all(a.landmark_words)))
  if kept.is_empty() { kept = fitting }

  var ids = kept.map(offer => offer.id)
  are_alike =
    kept.all(a => kept.all(b => a.link == b.link and a.landmark_words == b.landmark_words))
  if are_alike and @plainest(ids).min() is some(id) { ids = [id] }

  match ids {
    [] => :unknown
    [id] if @is_felt(character, sight, id) or sight.barrier(id) is :clear => :present(id)
    [id] => :remembered(id)
    else => :which(ids)
  }
}

pub fn Model.answer(self, character: Id, sight: View, choices: [Id], phrase: [Word]) -> Meaning {
  meaning = @meaning(character, sight, choices, phrase)
  if meaning is :unknown {
    return @answer_by_landmark(character, sight, choices, without_articles(phrase))
  }

  :which(ids) = meaning else return meaning
  picked =
    @plainest(ids).min_by(id => (@landmark(character, id) is not none, id)) else return meaning
  @meaning(character, sight, [picked], phrase)
}

const max_id = 16

// This may name an object that hasn't been added yet, which has to be refused.
pub type PropId = Int where 0 <= it <= max_id

pub type Change =
  | add(Traits)
  | put(PropId, Spot)
  | close(PropId, Bool)
  | light(PropId, Bool)
  // These are its nouns, and then its adjectives.
  | rename(PropId, List<Word>, List<Word>)

pub type Spot =
  | offstage
  | inside(PropId)
  | on(PropId)
  | carried_by(PropId)
  | worn_by(PropId)
  | between(PropId, PropId)

pub fn Spot.place(self) -> Place {
  match self {
    :offstage => :offstage
    :inside(id) => :inside(id)
    :on(id) => :on(id)
    :carried_by(id) => :carried_by(id)
    :worn_by(id) => :worn_by(id)
    :between(a, b) => :between(a, b)
  }
}

fn Model.can_move(self, id: Id, place: Place) -> Bool {
  prop = @props.get(id) else return false
  if place is not :offstage and @is_door(id) != (place is :between(_, _)) { return false }
  suits_holder = match place {
    :offstage => true
    :inside(holder) => @is_kind(holder, :room) or @is_container(holder)
    :on(holder) => @props.get(holder)?.traits.is_supporter == true and not @is_door(holder)
    :carried_by(holder) => @is_kind(holder, :character)
    :worn_by(holder) => @is_kind(holder, :character) and prop.traits.is_wearable
    :between(a, b) => a != b and @is_kind(a, :room) and @is_kind(b, :room)
  }

  // Once it's lifted away, an object is connected only with what it holds.
  var lifted = Model { props: @props, places: @places, is_closed: @is_closed }
  lifted.places[id] = :offstage
  holds_itself =
    surface_at(place) is some(surface) and lifted.flood(:outer(id), :reach).has(surface)
  suits_holder and not holds_itself and prop.traits.kind is not :room
}

// Returns false if the change is refused.
pub fn Model.apply(edit self, change: Change) -> Bool {
  match change {
    :add(traits) => {
      @props.push(Prop { traits })
      @places.push(:offstage)
      @is_closed.push(false)
      @is_lit.push(false)
    }
    :put(id, :between(a, b)) if b < a and @can_move(id, :between(b, a)) =>
      @places[id] = :between(b, a)
    :put(id, spot) if @can_move(id, spot.place()) => @places[id] = spot.place()
    :close(id, is_closed) if @is_container(id) or @is_door(id) => @is_closed[id] = is_closed
    :light(id, is_lit) if id < @props.size => @is_lit[id] = is_lit
    :rename(id, nouns, adjectives) if id < @props.size => @props[id] = Prop {
      traits: @props[id].traits,
      nouns,
      adjectives,
    }
    else => return false
  }

  true
}
