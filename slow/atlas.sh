#!/bin/sh
# The gate makes every valley as native code. This makes them as JavaScript, which players get.
cd "$(dirname "$0")/.." && exec stet test --js site/src/rules/atlas.tests
