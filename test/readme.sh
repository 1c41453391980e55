#!/bin/bash
# Runs the example in README.md, with the built program, database and port that a script is given.
set -eu
server=
trap '[ -z "$server" ] || { kill $server; wait $server; } || true' EXIT

sed -n '/^```sh$/,/^```$/p' "$(dirname "$0")/../README.md" |
  sed -e '/^```/d' -e '/^stet build$/d' -e '/^unset DATABASE_URL$/d' \
    -e 's|kit/bin/with-database tmp/main|"$PROGRAM"|' -e "s/:8080/:$PORT/" > example
export TMPDIR=$PWD
. ./example > replies

diff - <(tail -n 3 replies) <<'END'
{"id":1,"status":"pending"}
{"id":1,"status":"applied"}
{"id":1,"prefix":"192.0.2.0/24","version":2,"contact_edits":0,"routes":[{"asn":64500,"prefix":"192.0.2.0/24","max_length":25}],"name_servers":["ns1.north.example","ns1.south.example"],"contacts":[{"id":1,"holder_id":2,"email":"ann@north.example"},{"id":2,"holder_id":3,"email":"bo@south.example"}]}
END
