#!/bin/sh
# A race between real tabs may not show in one try, so this makes ten, which takes about five minutes.
# Run it from the project's top. To try a release, name its folder, as in `slow/tabs.sh site/dist`.
set -e
[ -n "$1" ] || stet build
export SITE="${1:-site/tmp/site}"
for try in 1 2 3 4 5 6 7 8 9 10; do
  test/tabs.mjs
  test/tabs_at_random.mjs "$try"
  echo "Try $try passed."
done
