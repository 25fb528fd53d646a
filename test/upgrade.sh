#!/bin/sh
# Starts the built server on data that an earlier release saved.
exec node "$(dirname "$0")/upgrade.mjs" "$PROGRAM"
