#!/bin/sh
# Starts Chromium for test/play.sh, with another profile folder than the one that it's given.
# That one is removed as soon as the browser stops, while Chromium's network process is still saving a
# file in it, which fails the script with ENOTEMPTY on a busy machine. The new one is in the script's
# temporary folder, which stet removes afterward.
for argument; do
  shift
  case $argument in
    --user-data-dir=*) set -- "$@" "--user-data-dir=$(mktemp -d)" ;;
    *) set -- "$@" "$argument" ;;
  esac
done
exec "$REAL_CHROME" "$@"
