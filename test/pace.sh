#!/bin/sh
# The pace, with real processes and real clocks.
set -eu
. "$(dirname "$0")/helpers.sh"

expect_paced() { expect_message '--pace .* [0-9]*s$'; }

echo "a pace outlasts a sign-in, and gives way to a new setup"
shop setup --pace 1h ./renew
echo '{"refresh_token":"r0"}' | shop sign-in
expect_equal "$(shop get --for 1m --wait 0s)" access-1
echo access-1 | expect_exit 75 shop rejected
expect_equal "$(cat out)" kept
expect_paced
echo '{"access_token":"b0","refresh_token":"s0","expires_in":300}' | shop sign-in
expect_exit 75 shop get --for 10m --wait 1s
expect_equal "$(cat out)" ""
expect_paced
shop setup --pace 4s ./renew
expect_equal "$(shop get --for 10m)" access-2
expect_equal "$(echo $(cat spent))" "r0 s0"

echo "broken scripts that keep complaining get their renewals further and further apart"
start_afresh 3600
shop setup --pace 200ms ./renew
started=$(date +%s%N)
scripts=
for _ in 1 2 3; do
  timeout 60 sh -ec '
    while token=$("$PROGRAM" shop get --for 1m); [ "${token#access-}" -lt 4 ]; do
      echo "$token" | "$PROGRAM" shop rejected > /dev/null 2>&1 || [ $? = 75 ]
    done
    [ "$token" = access-4 ]' &
  scripts="$scripts $!"
done
for script in $scripts; do wait "$script"; done

# The first renewal is free, and the others follow graces of 400, 800 and 1,600 ms.
elapsed=$((($(date +%s%N) - started) / 1000000))
[ "$elapsed" -ge 2800 ] || fail "four renewals took only $elapsed ms"
expect_equal "$(echo $(cat spent))" "renewal-0 renewal-1 renewal-2 renewal-3"
shop status | grep -q '^pace: next renewal in [01]s, 4 dropped in a row$'
