#!/bin/bash
# Runs README.md's demo, whose truck shares no code with the server.
set -e
demo="$(dirname "$0")/../demo"
token=a-token-only-for-this-demo

TOKENS="dana:$token" "$PROGRAM" --trucks "127.0.0.1:$PORT" --desk "127.0.0.1:$PORT" \
  --fleet "$demo/fleet.json" --data data &
server=$!
trap 'kill $server; wait $server' EXIT

python3 "$demo/truck.py" "$PORT"
exec 3<>"/dev/tcp/127.0.0.1/$PORT"
printf 'AUTH %s\nTRUCKS\nDRAGGING\nLEGS ada\n' "$token" >&3
head -n 24 <&3 | tee replies
tail -n 18 replies > legs

grep -Eq '^ada empty_kg=9000 moved=.*T09:19:59.000Z .* load_kg=-?[12]?[0-9]{1,2} ' replies
grep -q '^ada rising ' replies
test "$(grep -Ec ' load_kg=(14[7-9]|15[0-2])[0-9]{2} ' legs)" = 9
test "$(grep -Ec ' load_kg=-?[12]?[0-9]{1,2} ' legs)" = 9

# Other users of the machine can't read what was saved.
test -n "$(find data -type f)"
test -z "$(find data -perm /077)"
