// Calls each export from C, to check what crosses the boundary. The rules are tested in tests/.

#undef NDEBUG
#include <assert.h>

#include "shorthand.h"

enum { HALL, TABLE, JAR, BRASS_KEY, IRON_KEY, HAT, ANN, GARDEN, DOOR };

static story_World world;

#define ASSERT_REFUSED(call, reason)                       \
  do {                                                     \
    __auto_type refused = (call);                          \
    assert(refused.kind == story_NothingOrRefusal_failed); \
    assert(refused.failed == story_Refusal_##reason);      \
  } while (0)

#define ASSERT_IDS(list, ...)                              \
  do {                                                     \
    story_IntList ids = (list);                            \
    story_Id wanted[] = {__VA_ARGS__};                     \
    assert(ids.size == sizeof wanted / sizeof *wanted);    \
    assert(memcmp(ids.data, wanted, sizeof wanted) == 0);  \
    story_drop_IntList(&ids);                              \
  } while (0)

static void add(story_Id id, story_Traits traits, const story_Place *place) {
  assert(story_World_add(&world, &traits) == id);
  if (place) MUST(story_World_move(&world, id, place));
}

static void build_hall(void) {
  story_World_new(&world);
  add(HALL, (story_Traits){.kind = story_Kind_room}, NULL);
  add(TABLE, (story_Traits){.is_supporter = true}, INSIDE(HALL));
  add(JAR, (story_Traits){.kind = story_Kind_transparent_container}, ON(TABLE));
  add(BRASS_KEY, (story_Traits){0}, INSIDE(JAR));
  add(IRON_KEY, (story_Traits){0}, OFFSTAGE);
  add(HAT, (story_Traits){.is_wearable = true}, ON(TABLE));
  MUST(story_World_set_lit(&world, HALL, true));
  add(ANN, (story_Traits){.kind = story_Kind_character}, INSIDE(HALL));
}

static void test_places(void) {
  ASSERT_IDS(MUST(story_World_objects_at(&world, ON(TABLE))).ok, JAR, HAT);
  assert(MUST(story_World_traits(&world, HAT)).ok.is_wearable);

  MUST(story_World_move(&world, HAT, WORN_BY(ANN)));
  story_Place place = MUST(story_World_place(&world, HAT)).ok;
  assert(place.kind == story_Place_worn_by && place.worn_by == ANN);
  assert(story_Place_holder(&place).value == ANN);
  assert(!story_Place_holder(OFFSTAGE).is_some);
}

static void test_refusals(void) {
  ASSERT_REFUSED(story_World_move(&world, TABLE, INSIDE(JAR)), would_hold_itself);
  ASSERT_REFUSED(story_World_move(&world, HAT, CARRIED_BY(INT64_MAX)), no_such_object);
  ASSERT_REFUSED(story_World_place(&world, -1), no_such_object);
}

static void test_reach(void) {
  MUST(story_World_set_closed(&world, JAR, true));
  assert(MUST(story_World_is_closed(&world, JAR)).ok);
  assert(MUST(story_World_room(&world, BRASS_KEY)).ok.is_some);
  ASSERT_IDS(MUST(story_World_reachable(&world, ANN)).ok, HALL, TABLE, JAR, HAT, ANN);

  story_Barrier barrier = MUST(story_World_reach_barrier(&world, ANN, BRASS_KEY)).ok;
  assert(barrier.kind == story_Barrier_closed && barrier.closed == JAR);
  assert(MUST(story_World_reach_barrier(&world, ANN, IRON_KEY)).ok.kind == story_Barrier_elsewhere);

  barrier = MUST(story_World_reach_barrier_at(&world, ANN, INSIDE(JAR))).ok;
  assert(barrier.kind == story_Barrier_closed && barrier.closed == JAR);
}

static void test_sight(void) {
  MUST(story_World_set_closed(&world, JAR, true));
  ASSERT_IDS(MUST(story_World_visible(&world, ANN)).ok, HALL, TABLE, JAR, BRASS_KEY, HAT, ANN);

  MUST(story_World_set_lit(&world, HALL, false));
  assert(!MUST(story_World_is_lit(&world, HALL)).ok);
  assert(MUST(story_World_sight_barrier(&world, ANN, HAT)).ok.kind == story_Barrier_darkness);
}

static void test_memory(void) {
  story_Memory memory = MUST(story_World_recall(&world, ANN, HAT)).ok;
  assert(memory.kind == story_Memory_at && memory.at.kind == story_Place_on);
  assert(memory.at.on == TABLE);

  MUST(story_World_move(&world, HAT, OFFSTAGE));
  memory = MUST(story_World_recall(&world, ANN, HAT)).ok;
  assert(memory.kind == story_Memory_missing_from && memory.missing_from.on == TABLE);
  assert(MUST(story_World_has_seen(&world, ANN, HAT)).ok);
  assert(!MUST(story_World_has_seen(&world, ANN, IRON_KEY)).ok);
}

static void test_phrases(void) {
  char noun[] = "key";
  MUST(story_World_set_words(&world, BRASS_KEY, words(noun), words("brass")));
  MUST(story_World_set_words(&world, IRON_KEY, words(noun), words("")));
  noun[0] = '?';  // The world has its own copy.

  story_Meaning meaning = MUST(story_World_resolve(&world, ANN, words("the key"))).ok;
  assert(meaning.kind == story_Meaning_present && meaning.present == BRASS_KEY);
  story_drop_Meaning(&meaning);

  MUST(story_World_move(&world, IRON_KEY, ON(TABLE)));
  meaning = MUST(story_World_resolve(&world, ANN, words("the key"))).ok;
  assert(meaning.kind == story_Meaning_which);
  story_IntSlice choices = {.data = meaning.which.data, .size = meaning.which.size};
  story_Meaning answer = MUST(story_World_resolve_answer(&world, ANN, choices, words("brass"))).ok;
  assert(answer.kind == story_Meaning_present && answer.present == BRASS_KEY);
  story_drop_Meaning(&answer);
  ASSERT_IDS(meaning.which, BRASS_KEY, IRON_KEY);

  ASSERT_REFUSED(story_World_resolve(&world, ANN, words("cl\xe9")), not_utf8);
}

static void test_doors(void) {
  add(GARDEN, (story_Traits){.kind = story_Kind_room}, NULL);
  add(DOOR, (story_Traits){.kind = story_Kind_opaque_door}, BETWEEN(GARDEN, HALL));
  story_Place place = MUST(story_World_place(&world, DOOR)).ok;
  assert(place.kind == story_Place_between);
  assert(place.between.item0 == HALL && place.between.item1 == GARDEN);
  ASSERT_IDS(MUST(story_World_objects_at(&world, BETWEEN(GARDEN, HALL))).ok, DOOR);
  ASSERT_REFUSED(story_World_move(&world, DOOR, INSIDE(HALL)), door_needs_two_rooms);
  ASSERT_REFUSED(story_World_move(&world, HAT, &place), not_a_door);
}

static void test_landmarks(void) {
  story_IntOrNone landmark = MUST(story_World_landmark(&world, ANN, BRASS_KEY)).ok;
  assert(landmark.is_some && landmark.value == JAR);
  assert(!MUST(story_World_landmark(&world, ANN, IRON_KEY)).ok.is_some);
  ASSERT_REFUSED(story_World_landmark(&world, JAR, HAT), not_a_character);
}

static void run(void test(void)) {
  build_hall();
  test();
  story_drop_World(&world);
}

int main(void) {
  run(test_places);
  run(test_refusals);
  run(test_reach);
  run(test_sight);
  run(test_memory);
  run(test_phrases);
  run(test_doors);
  run(test_landmarks);
}
