// Short ways to write the library's arguments and unwrap its results. An engine may copy this file.
#ifndef STORY_SHORTHAND_H
#define STORY_SHORTHAND_H

#include <stdio.h>
#include <stdlib.h>
#include <string.h>

#include "story.h"

typedef int64_t story_Id;

// Each of these is a pointer to a place.
#define OFFSTAGE (&(story_Place){.kind = story_Place_offstage})
#define INSIDE(id) (&(story_Place){.kind = story_Place_inside, .inside = (id)})
#define ON(id) (&(story_Place){.kind = story_Place_on, .on = (id)})
#define CARRIED_BY(id) (&(story_Place){.kind = story_Place_carried_by, .carried_by = (id)})
#define WORN_BY(id) (&(story_Place){.kind = story_Place_worn_by, .worn_by = (id)})
#define BETWEEN(a, b) (&(story_Place){.kind = story_Place_between, .between = {(a), (b)}})

// Lends a C string to the library for one call.
static inline story_Bytes words(const char *text) {
  return (story_Bytes){.data = (const uint8_t *)text, .size = strlen(text)};
}

// For a call that only a bug in the engine could get refused. It aborts on a refusal, and otherwise
// gives the result, so MUST(call).ok is the answer. Every result type numbers its cases alike.
#define MUST(call)                                                                        \
  __extension__({                                                                         \
    __auto_type result_ = (call);                                                         \
    if (result_.kind == story_NothingOrRefusal_failed) {                                  \
      fprintf(stderr, "%s:%d: refused, reason %d\n", __FILE__, __LINE__, result_.failed); \
      abort();                                                                            \
    }                                                                                     \
    result_;                                                                              \
  })

#endif
