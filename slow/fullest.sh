#!/bin/sh
# Runs test/largest.py with as many pending proposals as a block can have. It takes a minute or two,
# and a few GB of temporary files for the printed mail.
# Set DATABASE_URL to an empty database, and PROGRAM to the built server.
set -e
export PORT="${PORT:-18200}" PENDING_EACH=10
export URL="http://127.0.0.1:$PORT"
exec "$(dirname "$0")/../test/largest.py"
