# Story world

This is a library for interactive fiction engines that are written in C. It holds a world of rooms,
doors, containers and belongings, and works out what a character can see, reach and remember, and
which object a phrase means. Your engine keeps the prose and the command parsing.

The library is written in Stet, whose compiler proves claims about code. After an example, this page
gives [the calls](#the-calls), [how the world behaves](#how-the-world-behaves),
[what's proved](#whats-proved) and [what's only tested](#whats-only-tested).

## Start here

This example shuts a key in a glass box. It then asks what Ann means by "the brass key", and whether
she can reach it. Save it as example.c, in this folder.

```c
#include "shorthand.h"

int main(void) {
  story_World world;
  story_World_new(&world);
  story_Id hall = story_World_add(&world, &(story_Traits){.kind = story_Kind_room});
  story_Id box = story_World_add(&world, &(story_Traits){.kind = story_Kind_transparent_container});
  story_Id key = story_World_add(&world, &(story_Traits){.kind = story_Kind_thing});
  story_Id ann = story_World_add(&world, &(story_Traits){.kind = story_Kind_character});

  MUST(story_World_set_words(&world, key, words("key"), words("small brass")));
  MUST(story_World_move(&world, key, INSIDE(box)));
  MUST(story_World_move(&world, box, INSIDE(hall)));
  MUST(story_World_set_closed(&world, box, true));
  MUST(story_World_set_lit(&world, hall, true));

  // Bring characters on last, or they'll remember watching you build the world.
  MUST(story_World_move(&world, ann, INSIDE(hall)));

  story_MeaningOrRefusal meant = story_World_resolve(&world, ann, words("the brass key"));
  if (meant.kind == story_MeaningOrRefusal_ok) {  // A player's text may not be UTF-8.
    if (meant.ok.kind == story_Meaning_present) {
      story_Barrier barrier = MUST(story_World_reach_barrier(&world, ann, meant.ok.present)).ok;
      if (barrier.kind == story_Barrier_closed) puts("You can see it, but the glass is in the way.");
    }
    story_drop_Meaning(&meant.ok);
  }
  story_drop_World(&world);
}
```

Build the library, and then compile the example with gcc or clang. The first release takes a few
minutes, since it runs the proofs.

```sh
stet release story.stet --lib c -o out
cc -iquote out -iquote hosts/c example.c out/story_rt.c out/libstory.a -pthread -o out/example
out/example
```

The example prints one line.

```text
You can see it, but the glass is in the way.
```

[hosts/c/cellar.c](hosts/c/cellar.c) is a small game to start an engine from, and
[cellar.txt](hosts/c/cellar.txt) shows it being played.
[cellar_doors.txt](hosts/c/cellar_doors.txt) shows its door and its window, and
[cellar_answers.txt](hosts/c/cellar_answers.txt) its questions. These commands build and start it.

```sh
cc -iquote out hosts/c/cellar.c out/story_rt.c out/libstory.a -pthread -o out/cellar
out/cellar
```

## The calls

Each name begins with `story_World_`, and out/story.h describes it.
[shorthand.h](hosts/c/shorthand.h) has the optional helpers that are used above.

| To | Call |
|-|-|
| Build and change a world | `new`, `add`, `move`, `set_closed`, `set_lit`, `set_words` |
| Read its true state | `place`, `room`, `objects_at`, `traits`, `is_closed`, `is_lit` |
| Ask what a character can see or reach | `visible`, `reachable`, `sight_barrier`, `reach_barrier`, `reach_barrier_at` |
| Ask what they know | `recall`, `has_seen`, `landmark`, `resolve`, `resolve_answer` |

- A bad id, an impossible change or text that isn't UTF-8 comes back as a `story_Refusal`. Running
  out of memory, or passing a `kind` that isn't one of the header's constants, aborts the process.
- Free each world, list and meaning with its `story_drop_` function. Nothing else may use a world
  while a call changes it.
- `move` and `set_closed` are the author's hand, and ignore barriers. When a character acts, first
  ask `reach_barrier` about the object. If they move it, also ask `reach_barrier_at` about the place
  where it's going, since they can touch a closed jar but can't put anything in it.
- Barriers and `reachable` tell the engine the truth, even about hidden things. Check that the
  character can see an object before you tell the player what's in its way.
- `recall` of a closed door names the room behind it, even if the character has never seen that room,
  and the sample game's "look" prints it. If you want that room kept secret, check `has_seen` first.

### Going through a door

A character can go through a door if `reach_barrier` to it is `clear` and `is_closed` is false. Then
move them inside whichever of its two rooms they aren't in, as `enter` does in cellar.c. An open
window passes the same check, so refuse any that your story means to be too small.

```c
story_Barrier barrier = MUST(story_World_reach_barrier(&world, ann, door)).ok;
if (barrier.kind == story_Barrier_clear && !MUST(story_World_is_closed(&world, door)).ok) {
  story_Place place = MUST(story_World_place(&world, door)).ok;
  story_Id here = MUST(story_World_room(&world, ann)).ok.value;
  story_Id there = place.between.item0 == here ? place.between.item1 : place.between.item0;
  MUST(story_World_move(&world, ann, INSIDE(there)));
}
```

### Telling choices apart

To ask "the door to the garden or the door to the study?", name each choice's `landmark` after it,
if it has one. The place in `recall` gives the *link* that goes between them, which is "in", "on",
"carried by", "worn by" or "to".

Give the same choices and the player's answer to `resolve_answer`, as `ask_which` does in cellar.c.
It reads "study", "to the study" and "the door to the study" by itself. If your questions say
"carried by you", make "you" one of the player's words.

The library isn't told who makes a move, so what a character has eaten, or dropped in the dark, is
recalled as missing from their hands. It's still offered as "carried by you". To avoid that, leave
out the choices whose `recall` is `missing_from`.

## How the world behaves

**Places.** An object is inside a room or a container, on a supporter, carried or worn by a
character, or offstage. A chest can be both a container and a supporter. Nobody perceives anything
offstage.

**Light, sight and reach.** Any object can give light, and a room that doesn't is dark without a
lamp. Any closed container blocks reach, and an opaque one blocks light and sight too. Darkness
doesn't block reach. A barrier is the first of these that applies: `elsewhere`, `darkness`, or the
`closed` container nearest the character. Otherwise it's `clear`. Nothing passes between rooms
except by a door.

**Doors.** An `opaque_door`, or a `transparent_door` such as a window, is `between` two different
rooms or offstage. Nothing else goes between rooms, and a door holds nothing. Give the rooms in
either order. The lower id is reported first, and is the door's `room` and its place's holder. A door
and its place are seen and touched from both rooms, and are `elsewhere` from any other. Rooms that
any door joins are neighbors. Reach never passes a door, even an open one.

**Light and sight cross one door, and never a second.** It has to be open or transparent. So a lamp
lights its own room and those next to it, and a long corridor of open doors is seen one room ahead.
A door that gives light lights only its two rooms. For something in a neighbor, the barrier to sight
is the first of these that applies, and otherwise it's `clear`.

1. `darkness`, if the character has no light.
2. The nearest `closed` opaque container around them.
3. The `closed` door with the lowest id, if every door between the two rooms is closed and opaque.
4. `darkness`, if that room has no light.
5. The outermost `closed` opaque container around the thing.

**Memory.** Characters take in what they can see after every change, whichever room it was made in.
Even in the dark, they feel where they are and what they directly carry or wear, but no doors.
`recall` gives `at` the place where they last perceived an object, or `missing_from` it once they've
found it gone, or `unknown`.

**Landmarks.** An object's landmark comes from the place where the character last perceived it, even
if they've since found it gone. A door's goes by the last room that they saw around them or were
directly inside, even once they're offstage. It's the door's other room, or the lower id if that last
room is neither. For anything else it's that place's holder, who may be the character. A room has
none, and nor has an object whose place they've never perceived.

**A landmark is never something that the character hasn't seen,** other than themselves, since a
question would give it away. So a door has none until they've seen the room behind it, and two such
doors need words of their own to be told apart.

**Phrases.** Every word has to be one of the object's nouns or adjectives, in any order or case.
"The" and "an" are skipped, and so is "a" as the first word, but the last word always counts. Only
objects that the character has seen or can feel are considered. Those named by a noun are preferred,
then those that are present, then those present in the character's own room, and then those that
have been seen. What's seen through a door is present. Their own room includes itself and its doors.

A character in play also feels the one object that directly holds them: a room, a container, a
supporter, or whoever carries or wears them. So someone who wakes in a dark coffin can name it, just
as they can a thing that they carry. They don't feel what else it holds, or what holds it. Feeling
it doesn't count as seeing it, and doesn't tell them where it is.

| Meaning | What's left |
|-|-|
| `unknown` | Nothing |
| `present` | One object, which they can see or feel now |
| `remembered` | One object, which they saw earlier |
| `which` | Several that they've seen. Ask, and give the list and their answer to `resolve_answer` |
| `indistinct` | Several that they've only felt, so there's nothing to ask |

**Answers.** An answer is first read by the same rules, as a phrase of its own that can only mean one
of the choices. Where that would give `which`, there's one last step. If one of the objects left has
no word that any of the others lacks, the answer means that one. If several qualify, those with no
landmark come first, and then the lowest id. Nouns and adjectives count alike. So "the key" picks a
plain key over a brass key, and "the door" picks a door with no landmark over the door to the garden.
You can leave out choices that don't suit your verb, such as a coin that's already in hand for
"take".

**Only if that gives `unknown` is an answer read by landmarks,** among the choices that the character
has seen and that have one.

1. It fits a choice if it's the landmark's words ("chest"), the link and then those ("in the chest"),
   or the choice's words and then both ("key in the chest"). Each part needs one or more of its
   object's words, in any order. Case and articles are treated as in a phrase.
2. Of the choices that fit, those are kept whose landmark has no word that any other's lacks, or all
   of them if there are none. So "garden" picks the door to the garden over the door to the rose
   garden. It doesn't matter whether a landmark is in view, or named by a noun.
3. If those left all have the same link, and landmarks with identical words, the last step above is
   tried on their own words.
4. One choice left is `present` or `remembered`, as that choice itself is. Several are `which`, and
   none is `unknown`.

**Answers have these limits.**

- Choices that read exactly alike go to the lowest id, as two plain keys in one chest do, or two
  plain doors to unseen rooms.
- A name that contains a link can hide another choice. If a toy called "jack in the box" is offered
  along with a jack that's in a box, "the jack in the box" picks the toy.
- An article in a name may be skipped, and then it tells nothing apart. "The door to The Garden" picks
  a door to a plain "garden", if that's offered too.

**Phrases have these limits.**

- "Half a loaf" needs "a" among the loaf's words.
- "A pill" never singles out pill A, though "the A pill" and "pill A" do.
- A name that begins with "An" loses that word, so "An Nguyen" fits Binh Nguyen just as well. "An"
  and "Nguyen An" do single out An.
- A door that's named for a room loses that word to the room, once the room is seen. In the sample
  game, "pantry" means the pantry door until it's opened, and after that it means the pantry.
- A phrase goes by an object's present words, and an answer by a landmark's. To keep a change secret,
  rename the object once it's seen.
- A thing that was only felt can't be named once it's no longer felt.

## What's proved

These hold for every world that the calls can build, within [the limits
below](#where-the-proofs-stop). Run `stet prove --thorough` to check them. The claims are in
[story.stet](story.stet) and [promises.stet](promises.stet), and [world/laws.stet](world/laws.stet)
and [world/phrase_laws.stet](world/phrase_laws.stet) define their terms.

### The four promises in [SPEC.md](SPEC.md)

- **A closed transparent container lets light and sight through, but blocks reach.** `visible` and
  `reachable` list exactly the objects in the character's room, and its doors, that no closed
  container cuts off. For sight, only opaque containers count, and a light has to reach the
  character. `visible` also lists just what the rules above let them see in a neighbor.
- **A clarifying question never reveals an object that the character hasn't seen.** A `which`
  question offers at least two different objects, and the character has seen them all. `landmark`
  never names an object that they haven't seen, other than themselves.
- **A remembered place changes only when the character perceives the change.** It changes only to
  something true that they perceive at that moment. `missing_from` names the place where they last
  perceived the object, and no other.
- **Each object has one true place.** It changes only when that object is moved. Nothing ever holds
  itself, so no search outward from an object can hang.

### Changes and the true state

- A move is refused exactly when it's impossible.
- `set_closed` and `set_lit` do what's asked to just the object that's named, and no other call
  changes a lid or a light. They're refused only for a bad id, or to close or open what isn't a
  container or a door.
- An object starts with no words, and only `set_words` for that object changes them.
- A change that's refused changes nothing.
- `place`, `room`, `objects_at`, `traits`, `is_closed` and `is_lit` report the true state, and an
  object's traits never change.

### Barriers and doors

- The barrier that's reported really is in the way, and `clear` means that nothing is. It's the
  first that applies, so a container is only named if it's the nearest, and `sight_barrier` names
  none in the dark. Into a neighbor, it follows the five steps above. `reach_barrier_at` is never
  `clear` into or out of a closed container.
- A door is always between two different rooms or offstage, and holds nothing. Nothing else is ever
  between rooms.
- Nobody reaches into another room. Whatever they see is at most one open or transparent door away,
  and they see nothing unless a light is that near too.
- While every door of a character's room is closed and opaque, a change that leaves that room and
  its doors alone makes no difference to what they see or remember.

### Memory and landmarks

- An object counts as seen only once it has been visible to the character. Feeling what holds them
  adds nothing to their memory of it, and nothing else that they perceive is missed.
- `landmark` follows the rules above, given the place that `recall` reports.
- A change that shows a character nothing new alters no landmark for them, even if it moves them.
- Moving an object where a character can't perceive it doesn't change its landmark for them, with
  two exceptions. A landmark that they had never seen appears once they see it. And a door's landmark
  can change when they find that they're in another room.

### Phrases and answers

- Once text is split into words, `resolve` gives exactly the meaning that's described above. So an
  object that it names fits every word but the skipped articles, and it answers `unknown` only if
  nothing that they've seen or can feel does.
- Once text is split into words, `resolve_answer` gives exactly the meaning that's described above,
  by the choices' own words and then by landmarks. It never names anything but a choice.
- An object that a character has never seen and can't feel makes no difference to what a phrase or
  an answer means, unless it changes what they perceive, as when an unseen chest shuts out the light.
- If a `which` question offers an object that has a noun, then answering with exactly its words picks
  it, or one with identical words. The world mustn't have changed since the question, and a skipped
  article doesn't count as one of the answer's words.
- On the same terms, repeating all of a choice's words, with any link and landmark, picks it or one
  that reads the same. Its landmark needs at least one word, and no choice or landmark may have a
  link among its words.

### Every call

- No query, such as `landmark`, can change a world, since the compiler only lets it read one.
- Every list of ids is in increasing order, with no repeats.
- No index or lookup in this library's own code is out of range, whatever ids you pass.

### Where the proofs stop

- Many claims are proved only for calls that return. They say that an answer is right, but not that
  the call will finish.
- The proof that hidden objects don't change an answer compares two worlds. It needs the character to
  have the same last room in both, and the same remembered places for the objects that they've seen.
- Splitting text into words, ignoring its case, and keeping its words in order as articles are
  skipped, are only tested.
- `move` ignores barriers, so a character only stops at a lid if the engine asks about it.
- The proofs say when a call is refused, but not which reason it gives.
- The rules about changes cover each method of `World`, so write any new call that changes a world
  as a method.
- The proofs are about the Stet source, so they don't cover the C interface. Nor do they cover time
  or running out of memory.

### Where the C header says "not proved"

**Those claims are proved, and the header is wrong.** A release's story.h puts each of `World`'s
claims that begin with `every pub method` under "not proved". They're the rules on memory, on
refused changes, and on what each call leaves alone. Stet proves such a claim once for each call that
changes a world, and `stet prove` fails if a call breaks it. To see the verdict for each call, run
`stet prove --list-claims`.

A header from `stet build` calls every claim "not proved", since a build doesn't run the proofs.

## What's only tested

Run `stet test --thorough --scripts` for all the tests, including those in C.

- Examples check how text is split into words, that case doesn't count and accents do, and the
  reason for each refusal.
- Drawn objects check that an answer with all of a choice's words can be typed, by putting "the"
  before them. Drawn worlds check that each choice can be typed just as a question gives it.
- Examples and generated stories check that a room has no landmark, and that only a door is
  remembered as being between rooms.
- Transcripts check the game's questions, and answering them by a landmark.
- The C interface and the game are run with checks for leaks and bad memory use.
- Random games check that neither the player nor the magpie moves anything through a closed lid
  or door, and that the player can always get back to the kitchen.

As a check on the laws themselves, generated stories are compared with a separate, plain model. They
add, move, close, light and rename objects and doors, and each character resolves phrases and
answers of up to four words after every change. No rule relies on a check at run time.

## Speed

Queries scan the world's objects, and so does a change that has witnesses. With 10,000 objects, 200
rooms and 400 doors, a turn of one move, both lists and a phrase takes about a millisecond, or a few
if 200 characters watch it through doors.

Those times are for characters who are spread among the rooms. With all 200 in a hub that opens onto
every other room, a turn takes over 100 ms. The time to build a map with doors grows with the square
of its size, so several thousand rooms take seconds.
