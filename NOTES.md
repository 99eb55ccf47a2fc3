# Notes

## Open questions
None.

## Rules that must always hold
1. Each object is in one place, and is never in, on or held by itself, however indirectly. A door is
   always between two different rooms or offstage, and holds nothing. Nothing else is ever between
   rooms.
2. A change that's made does just what was asked. One that's refused changes nothing, and nor does a
   query, such as asking for a landmark.
3. Nobody reaches into another room, or through a closed container, even a glass one, to take a thing
   or to put it there. Nothing else in a room stops a hand.
4. Light and sight pass through closed glass, but never through a closed opaque container or across
   two doors, and nobody sees without light.
5. The barrier that I'm told about really is in the way, and is the first that is.
6. While every door of my room is closed and opaque, nothing that happens wholly in other rooms
   changes what I see or remember.
7. Where I remember a thing changes only when I perceive it somewhere, or perceive that it's gone.
   I only miss it from the place where I last perceived it. Feeling what holds me never tells me
   where that is.
8. A change of which I perceive nothing alters no landmark for me, even if it moves me. Nor does
   moving a thing where I can't perceive it change its landmark.
9. A clarifying question never offers me an object that I haven't seen, even one that I can feel
   holding me, or names one other than myself as a landmark. A landmark that was withheld appears
   once I see it, whatever showed it to me.
10. An object that I've never seen and can't feel makes no difference to what my phrase or my answer
    means.
11. A phrase never means an object that lacks a word of mine, other than a skipped article, though an
    answer may. It's never unknown if one that I've seen or can feel has them all.
12. My answer never means an object that wasn't offered. In an unchanged world, some answer picks
    each choice offered, or one with identical words, if it has a noun and neither "the" nor "an".
    Repeating all its words, with any link and landmark, picks it or one that reads the same, if the
    choices and landmarks each have a noun, and no link or article among their words.

## Other rules
- Words are split only at whitespace, so the engine strips any punctuation. Accents count, a curly
  apostrophe differs from a straight one, and Turkish dotless ı doesn't match its capital.
- An answer's articles are skipped before it's split at its link. So "in the chest" fits, but "in a
  chest" needs "a" among the chest's words.
- A change is perceived by the light that's left after it. Someone who is left in the dark as the
  only lamp is carried out still remembers it as being there.
- The place between two rooms can be reached from both, whether or not a door is there. A `between`
  that names anything but two different rooms is `elsewhere` for everyone.
- A door never stops a hand, even on its way to a place in or on that door. It's `move` that refuses.
- In the sample game, the magpie does nothing while I'm inside the satchel, at any depth.
- There are no saved games or undo. A world lasts only as long as its process.
