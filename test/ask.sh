#!/usr/bin/env bash
# Runs README.md's own `ask` against the built server. The test runner sets PROGRAM and PORT.
set -eu
readme=$(dirname "$0")/../README.md

coproc timeout 60 "$PROGRAM" --port "$PORT"
trap 'kill $COPROC_PID' EXIT
read -r _ <&"${COPROC[0]}"  # It's ready.

# The example's first paragraph opens the socket and defines `ask`.
eval "$(sed -n '/^    exec 3/,/^$/p' "$readme" | sed "s/9000/$PORT/")"

# check REPLY REQUEST...
# It keeps `ask` out of a subshell, which would lose the id.
check() {
  ask "${@:2}" > reply
  [[ $(< reply) == "$1" ]] && return
  echo "${2:0:60} ... got $(head -c 200 reply), and not ${1:0:200}" >&2
  exit 1
}

# A full page.
check ok song 1 10000
check ok load 0 10000 0:1000 $(for i in {1..499}; do echo $((1000 + i)):$((100 + i)); done)
check "ok 10000 1498:598 1499:599" curve 0 1498 10000

# A request of any size arrives whole, with any space between its words.
level=0
for space in ' ' $'\t' $'\n'; do
  for ((size = 8192; size > 100; size -= 251)); do
    start="load 0 10000 0:0${space}" end="9:$((++level))"
    printf -v request "%s%$((size - ${#start}))s" "$start" "$end"
    check ok "$request"
    check "ok 10000 0:0 $end" curve 0 0 10000
  done
done

# So does one that's too large, which is refused.
check "error too_large" "$(printf '%s%8189s' load 0)"

# Each line of the example gets the reply that it shows.
while IFS='#' read -r request reply; do
  check "${reply# }" $request
done < <(sed -n 's/^    ask //p' "$readme")
