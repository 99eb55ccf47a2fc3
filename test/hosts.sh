#!/bin/sh
set -e
# Builds the library for C, and runs its callers with checks for leaks and bad memory use.

stet build --lib c story.stet -o dist/c

compile() {
  cc -Wall -Wextra -Werror -g -fsanitize=address,undefined -fno-sanitize-recover=all \
    -iquote dist/c "hosts/c/$1.c" dist/c/story_rt.c dist/c/libstory.a -pthread -o "dist/$1"
}

compile api_test
dist/api_test

# The demo has to answer each transcript's commands exactly as the transcript does.
compile cellar
for transcript in hosts/c/cellar*.txt; do
  sed -n 's/^> //p' "$transcript" | dist/cellar > dist/played.txt
  diff "$transcript" dist/played.txt
done

compile cellar_test
dist/cellar_test < /dev/null > /dev/null

compile scale_test
dist/scale_test
