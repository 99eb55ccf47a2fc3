// Plays worlds that are far larger than a story's, checks their answers, and prints the times.

#undef NDEBUG
#include <assert.h>
#include <time.h>

#include "shorthand.h"

enum { ROOMS = 200, DOORS = 400, BOXES_PER_ROOM = 24, TURNS = 1000, NESTED_BOXES = 2000 };

static story_World world;

static story_Id add(story_Kind kind, const story_Place *place) {
  story_Id id = story_World_add(&world, &(story_Traits){.kind = kind});
  if (place) MUST(story_World_move(&world, id, place));
  return id;
}

static story_Id add_lit_room(void) {
  story_Id room = add(story_Kind_room, NULL);
  MUST(story_World_set_lit(&world, room, true));
  return room;
}

static story_Id add_closed_glass_box(story_Id holder) {
  story_Id box = add(story_Kind_transparent_container, INSIDE(holder));
  MUST(story_World_set_closed(&world, box, true));
  return box;
}

static size_t count(story_IntList ids) {
  size_t size = ids.size;
  story_drop_IntList(&ids);
  return size;
}

static void print_time(const char *what, clock_t start, int repeats) {
  printf("%s: %.3f ms\n", what, 1000.0 * (clock() - start) / CLOCKS_PER_SEC / repeats);
}

// Each room has a character, and a coin in each of its boxes. That makes 10,000 objects.
static void build_rooms(story_Id rooms[ROOMS]) {
  story_World_new(&world);
  for (int i = 0; i < ROOMS; i++) {
    rooms[i] = add_lit_room();
    for (int j = 0; j < BOXES_PER_ROOM; j++) {
      story_Id coin = add(story_Kind_thing, INSIDE(add_closed_glass_box(rooms[i])));
      MUST(story_World_set_words(&world, coin, words("coin"), words("gold")));
    }
    add(story_Kind_character, INSIDE(rooms[i]));
  }
}

static void test_wide_world(void) {
  clock_t start = clock();
  story_Id rooms[ROOMS];
  build_rooms(rooms);
  print_time("building 10,000 objects", start, 1);

  start = clock();
  story_Id player = add(story_Kind_character, NULL);
  for (int turn = 0; turn < TURNS; turn++) {
    MUST(story_World_move(&world, player, INSIDE(rooms[turn % ROOMS])));
    assert(count(MUST(story_World_visible(&world, player)).ok) == 2 * BOXES_PER_ROOM + 3);
    assert(count(MUST(story_World_reachable(&world, player)).ok) == BOXES_PER_ROOM + 3);
    story_Meaning coin = MUST(story_World_resolve(&world, player, words("gold coin"))).ok;
    assert(coin.kind == story_Meaning_which && count(coin.which) == BOXES_PER_ROOM);
  }
  print_time("a move, two lists and a phrase", start, TURNS);

  // From offstage, all the coins are remembered alike.
  MUST(story_World_move(&world, player, OFFSTAGE));
  story_Meaning coins = MUST(story_World_resolve(&world, player, words("coin"))).ok;
  assert(coins.kind == story_Meaning_which && coins.which.size == ROOMS * BOXES_PER_ROOM);
  story_IntSlice choices = {.data = coins.which.data, .size = coins.which.size};
  start = clock();
  story_Meaning coin = MUST(story_World_resolve_answer(&world, player, choices, words("gold"))).ok;
  assert(coin.kind == story_Meaning_remembered && coin.remembered == choices.data[0]);
  print_time("an answer among 4,800 identical coins", start, 1);

  // Each coin was added just after its box.
  start = clock();
  for (size_t i = 0; i < choices.size; i++) {
    story_IntOrNone box = MUST(story_World_landmark(&world, player, choices.data[i])).ok;
    assert(box.is_some && box.value == choices.data[i] - 1);
  }
  print_time("the landmarks of 4,800 coins", start, 1);

  // Every coin fits this answer, and the last has the plainest landmark.
  story_Id last = choices.data[choices.size - 1];
  for (size_t i = 0; i < choices.size; i++) {
    const char *adjectives = choices.data[i] == last ? "" : "glass";
    MUST(story_World_set_words(&world, choices.data[i] - 1, words("box"), words(adjectives)));
  }
  start = clock();
  coin = MUST(story_World_resolve_answer(&world, player, choices, words("coin in the box"))).ok;
  assert(coin.kind == story_Meaning_remembered && coin.remembered == last);
  print_time("an answer by their landmarks", start, 1);
  story_drop_Meaning(&coins);
  story_drop_World(&world);
}

// In a ring, each room has four neighbors. Around a hub, everyone watches the first room.
typedef enum { RING, HUB } Layout;

static void add_open_doors(const story_Id rooms[ROOMS], Layout layout) {
  for (int i = 0; i < DOORS; i++) {
    int near = layout == HUB ? 0 : i % ROOMS;
    int far = layout == HUB ? 1 + i % (ROOMS - 1) : (near + 1 + i / ROOMS) % ROOMS;
    add(story_Kind_opaque_door, BETWEEN(rooms[near], rooms[far]));
  }
}

// By lamplight, the player is the only light, so each move changes what many others can see.
static void test_joined_world(const char *what, Layout layout, bool is_by_lamplight) {
  story_Id rooms[ROOMS];
  build_rooms(rooms);
  add_open_doors(rooms, layout);
  story_Id player = add(story_Kind_character, NULL);
  MUST(story_World_set_lit(&world, player, is_by_lamplight));
  for (int i = 0; i < ROOMS; i++) MUST(story_World_set_lit(&world, rooms[i], !is_by_lamplight));

  clock_t start = clock();
  for (int turn = 0; turn < ROOMS; turn++) {
    bool is_in_hub = layout == HUB && turn % 2 == 0;
    size_t rooms_in_view = layout == RING ? 5 : is_in_hub ? ROOMS : 2;
    size_t doors = is_in_hub ? DOORS : layout == RING ? 4 : turn == 1 ? 3 : 2;
    MUST(story_World_move(&world, player, INSIDE(rooms[is_in_hub ? 0 : turn])));
    assert(count(MUST(story_World_visible(&world, player)).ok) ==
           rooms_in_view * (2 * BOXES_PER_ROOM + 2) + doors + 1);
    assert(count(MUST(story_World_reachable(&world, player)).ok) == BOXES_PER_ROOM + 3 + doors);
    story_Meaning coin = MUST(story_World_resolve(&world, player, words("gold coin"))).ok;
    assert(coin.kind == story_Meaning_which && count(coin.which) == BOXES_PER_ROOM);
  }
  print_time(what, start, ROOMS);
  story_drop_World(&world);
}

static void test_deep_world(void) {
  story_World_new(&world);
  story_Id room = add_lit_room(), outermost = add_closed_glass_box(room), innermost = outermost;
  for (int i = 1; i < NESTED_BOXES; i++) innermost = add_closed_glass_box(innermost);

  clock_t start = clock();
  story_Id player = add(story_Kind_character, INSIDE(room));
  assert(count(MUST(story_World_visible(&world, player)).ok) == NESTED_BOXES + 2);
  assert(count(MUST(story_World_reachable(&world, player)).ok) == 3);
  story_Barrier barrier = MUST(story_World_reach_barrier(&world, player, innermost)).ok;
  assert(barrier.kind == story_Barrier_closed && barrier.closed == outermost);
  print_time("a move, two lists and a barrier, with 2,000 nested boxes", start, 1);
  story_drop_World(&world);
}

int main(void) {
  test_wide_world();
  test_joined_world("a turn with 400 doors in a ring", RING, false);
  test_joined_world("the same by lamplight", RING, true);
  test_joined_world("a turn with 400 doors around a hub", HUB, false);
  test_joined_world("the same by lamplight", HUB, true);
  test_deep_world();
}
