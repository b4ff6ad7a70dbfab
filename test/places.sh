#!/bin/sh
# Scripts are unrelated, so what a command does can't depend on where it's run.
set -eu
. "$(dirname "$0")/helpers.sh"

top=$PWD
mkdir -p stock/reports orders
ln -s stock/reports link

# Runs the program in a place, which may be one that has been removed.
from() (
  place=$1
  shift
  if [ "$place" = removed ]; then mkdir removed && cd removed && rmdir ../removed; else cd "$place"; fi
  "$PROGRAM" "$@"
)

for setup_place in . stock stock/reports link shop /; do
  for script_place in . stock stock/reports orders link shop / removed; do
    echo "set up in $setup_place, and used in $script_place"
    start_afresh 1
    from "$setup_place" "$top/shop" setup sh -c 'pwd -P > "$0/where"; cd "$0"; exec ./renew' "$top"
    folder=$top/shop
    case $script_place in stock | orders | shop) folder=../shop ;; esac

    expect_equal "$(from "$script_place" "$folder" get --for 1m)" access-1
    expect_equal "$(cat where)" "$(cd "$setup_place" && pwd -P)"
    expect_equal "$(echo access-1 | from "$script_place" "$folder" rejected)" dropped
    expect_equal "$(from "$script_place" "$folder" run --for 1m printenv ACCESS_TOKEN)" access-2
    echo '{"refresh_token":"fresh"}' | from "$script_place" "$folder" sign-in
    expect_exit 0 from "$script_place" "$folder" status
    expect_equal "$(from "$script_place" "$folder" get --for 1m)" access-3
    expect_equal "$(paste -sd " " spent)" "renewal-0 renewal-1 fresh"
  done
done
