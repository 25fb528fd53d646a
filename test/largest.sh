#!/bin/sh
# Fills the largest card that the app allows, through the built server.
exec node "$(dirname "$0")/largest.mjs" "$PROGRAM"
