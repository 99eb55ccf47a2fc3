// Plays worlds that are far larger than a story's, checks their answers, and prints the times.

#undef NDEBUG
#include <assert.h>
#include <time.h>

#include "shorthand.h"

enum { ROOMS = 200, DOORS = 400, BOXES_PER_ROOM = 24, TURNS = 1000, NESTED_BOXES = 2000 };

// These count a room that `build_rooms` makes, its character and its boxes. The coin in each box
// can be seen through the glass, but not reached.
enum { REACHABLE_PER_ROOM = 2 + BOXES_PER_ROOM, VISIBLE_PER_ROOM = 2 + 2 * BOXES_PER_ROOM };

static story_World world;

static story_Id add(story_Kind kind, const story_Place *place) {
  story_Id id = story_World_add(&world, &(story_Traits){.kind = kind});
  if (place) MUST(story_World_move(&world, id, place));
  return id;
}

static story_Id add_lit_room(void) {
  story_Id room = add(story_Kind_room, NULL);
  MUST(story_World_set_lit(&world, room, true));
  return room;
}

static story_Id add_closed_glass_box(story_Id holder) {
  story_Id box = add(story_Kind_transparent_container, INSIDE(holder));
  MUST(story_World_set_closed(&world, box, true));
  return box;
}

static size_t count(story_IntList ids) {
  size_t size = ids.size;
  story_drop_IntList(&ids);
  return size;
}

static void print_time(const char *what, clock_t start, int repeats) {
  printf("%s: %.3f ms\n", what, 1000.0 * (clock() - start) / CLOCKS_PER_SEC / repeats);
}

// Each room has a character, and a coin in each of its boxes. That makes 10,000 objects.
static void build_rooms(story_Id rooms[ROOMS]) {
  story_World_new(&world);
  for (int i = 0; i < ROOMS; i++) {
    rooms[i] = add_lit_room();
    for (int j = 0; j < BOXES_PER_ROOM; j++) {
      story_Id coin = add(story_Kind_thing, INSIDE(add_closed_glass_box(rooms[i])));
      MUST(story_World_set_words(&world, coin, words("coin"), words("gold")));
    }
    add(story_Kind_character, INSIDE(rooms[i]));
  }
}

// Each coin is added just after its box.
static story_Id box_of(story_Id coin) { return coin - 1; }

// Moves the player into a room, and checks both lists and a phrase. The room has `doors` doors, and
// is itself one of the `rooms_in_view`.
static void take_turn(story_Id player, story_Id room, size_t rooms_in_view, size_t doors) {
  MUST(story_World_move(&world, player, INSIDE(room)));

  size_t doors_and_player = doors + 1;
  assert(count(MUST(story_World_visible(&world, player)).ok) ==
         rooms_in_view * VISIBLE_PER_ROOM + doors_and_player);
  assert(count(MUST(story_World_reachable(&world, player)).ok) ==
         REACHABLE_PER_ROOM + doors_and_player);

  // The coins in the player's own room are preferred to any others.
  story_Meaning coin = MUST(story_World_resolve(&world, player, words("gold coin"))).ok;
  assert(coin.kind == story_Meaning_which && count(coin.which) == BOXES_PER_ROOM);
}

// ---- Rooms without doors ----

static void test_building(void) {
  story_Id rooms[ROOMS];
  clock_t start = clock();
  build_rooms(rooms);
  print_time("building 10,000 objects", start, 1);
  story_drop_World(&world);
}

static void tour(story_Id player, const story_Id rooms[ROOMS], int turns) {
  size_t rooms_in_view = 1, doors = 0;
  for (int turn = 0; turn < turns; turn++) {
    take_turn(player, rooms[turn % ROOMS], rooms_in_view, doors);
  }
}

static void test_turns_without_doors(void) {
  story_Id rooms[ROOMS];
  build_rooms(rooms);
  story_Id player = add(story_Kind_character, NULL);

  clock_t start = clock();
  tour(player, rooms, TURNS);
  print_time("a turn with no doors", start, TURNS);
  story_drop_World(&world);
}

// ---- A question that offers every coin ----

typedef struct {
  story_Id player;
  story_IntList coins;
} Question;

// Builds a world whose player has seen every coin. From offstage, they're all remembered alike.
static Question ask_which_coin(void) {
  story_Id rooms[ROOMS];
  build_rooms(rooms);
  story_Id player = add(story_Kind_character, NULL);
  tour(player, rooms, ROOMS);
  MUST(story_World_move(&world, player, OFFSTAGE));

  story_Meaning coins = MUST(story_World_resolve(&world, player, words("coin"))).ok;
  assert(coins.kind == story_Meaning_which && coins.which.size == ROOMS * BOXES_PER_ROOM);
  return (Question){.player = player, .coins = coins.which};
}

static void drop_question_and_world(Question *question) {
  story_drop_IntList(&question->coins);
  story_drop_World(&world);
}

static story_Id pick_coin(const Question *question, const char *answer) {
  story_IntSlice choices = {.data = question->coins.data, .size = question->coins.size};
  story_Meaning coin =
      MUST(story_World_resolve_answer(&world, question->player, choices, words(answer))).ok;
  assert(coin.kind == story_Meaning_remembered);
  return coin.remembered;
}

static void test_answer_by_own_words(void) {
  Question question = ask_which_coin();
  clock_t start = clock();
  assert(pick_coin(&question, "gold") == question.coins.data[0]);
  print_time("an answer among 4,800 identical coins", start, 1);
  drop_question_and_world(&question);
}

static void test_landmarks(void) {
  Question question = ask_which_coin();
  clock_t start = clock();
  for (size_t i = 0; i < question.coins.size; i++) {
    story_Id coin = question.coins.data[i];
    story_IntOrNone landmark = MUST(story_World_landmark(&world, question.player, coin)).ok;
    assert(landmark.is_some && landmark.value == box_of(coin));
  }
  print_time("the landmarks of 4,800 coins", start, 1);
  drop_question_and_world(&question);
}

// Every coin fits the answer, and the last has the plainest landmark.
static void test_answer_by_landmark(void) {
  Question question = ask_which_coin();
  story_Id last = question.coins.data[question.coins.size - 1];
  for (size_t i = 0; i < question.coins.size; i++) {
    story_Id coin = question.coins.data[i];
    const char *adjectives = coin == last ? "" : "glass";
    MUST(story_World_set_words(&world, box_of(coin), words("box"), words(adjectives)));
  }

  clock_t start = clock();
  assert(pick_coin(&question, "coin in the box") == last);
  print_time("an answer by the landmarks of 4,800 coins", start, 1);
  drop_question_and_world(&question);
}

// ---- Rooms with doors ----

// In a ring, a room has one door to each of the two rooms before it and the two after it. A hub is
// the first room, and has all the doors, so everyone watches it.
typedef enum { RING, HUB } Layout;
enum { RING_NEIGHBORS = 4 };

static void add_open_doors(const story_Id rooms[ROOMS], Layout layout) {
  for (int i = 0; i < DOORS; i++) {
    int near = layout == HUB ? 0 : i % ROOMS;
    int far = layout == HUB ? 1 + i % (ROOMS - 1) : (near + 1 + i / ROOMS) % ROOMS;
    add(story_Kind_opaque_door, BETWEEN(rooms[near], rooms[far]));
  }
}

// The hub's doors are dealt out to the other rooms in turn, so the first few get one more.
static size_t doors_to_hub(int room) {
  int outer_rooms = ROOMS - 1;
  return DOORS / outer_rooms + (room <= DOORS % outer_rooms ? 1 : 0);
}

// By lamplight, the player is the only light, so each move changes what many others can see.
static void test_turns_with_doors(const char *what, Layout layout, bool is_by_lamplight) {
  story_Id rooms[ROOMS];
  build_rooms(rooms);
  add_open_doors(rooms, layout);
  story_Id player = add(story_Kind_character, NULL);
  MUST(story_World_set_lit(&world, player, is_by_lamplight));
  for (int i = 0; i < ROOMS; i++) MUST(story_World_set_lit(&world, rooms[i], !is_by_lamplight));

  clock_t start = clock();
  for (int turn = 0; turn < ROOMS; turn++) {
    if (layout == RING) {
      take_turn(player, rooms[turn], 1 + RING_NEIGHBORS, RING_NEIGHBORS);
    } else if (turn % 2 == 0) {
      // Every other turn is in the hub, which has a view of every room.
      take_turn(player, rooms[0], ROOMS, DOORS);
    } else {
      // An outer room has a view of just itself and the hub.
      take_turn(player, rooms[turn], 2, doors_to_hub(turn));
    }
  }
  print_time(what, start, ROOMS);
  story_drop_World(&world);
}

// ---- Boxes within boxes ----

static void test_deep_world(void) {
  story_World_new(&world);
  story_Id room = add_lit_room(), outermost = add_closed_glass_box(room), innermost = outermost;
  for (int i = 1; i < NESTED_BOXES; i++) innermost = add_closed_glass_box(innermost);

  clock_t start = clock();
  story_Id player = add(story_Kind_character, INSIDE(room));

  // Besides the room and themselves, the player sees every box, and reaches only the outermost.
  assert(count(MUST(story_World_visible(&world, player)).ok) == NESTED_BOXES + 2);
  assert(count(MUST(story_World_reachable(&world, player)).ok) == 3);
  story_Barrier barrier = MUST(story_World_reach_barrier(&world, player, innermost)).ok;
  assert(barrier.kind == story_Barrier_closed && barrier.closed == outermost);
  print_time("a move, two lists and a barrier, with 2,000 nested boxes", start, 1);
  story_drop_World(&world);
}

int main(void) {
  test_building();
  test_turns_without_doors();
  test_answer_by_own_words();
  test_landmarks();
  test_answer_by_landmark();
  test_turns_with_doors("a turn with 400 doors in a ring", RING, false);
  test_turns_with_doors("a turn with 400 doors in a ring, by lamplight", RING, true);
  test_turns_with_doors("a turn with 400 doors around a hub", HUB, false);
  test_turns_with_doors("a turn with 400 doors around a hub, by lamplight", HUB, true);
  test_deep_world();
}
