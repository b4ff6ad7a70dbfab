#!/bin/sh
# README.md's first example prints what it says, and its warnings are true.
set -eu
. "$(dirname "$0")/helpers.sh"

readme=$(dirname "$0")/../README.md
first_block() { sed -n "/^\`\`\`$1\$/,/^\`\`\`\$/p" "$readme" | sed '1d; /^```$/,$d'; }

echo "the first example runs as shown in an empty folder"
mkdir programs example
ln -s "$PROGRAM" programs/tokenshare
first_block sh > example.sh
expect_answer 0 "$(first_block text)" \
  env PATH="$PWD/programs:$PATH" sh -c 'cd example && exec sh -e ../example.sh'
expect_equal "$(cat err)" ""

echo "the renewal command and the job get the script's variables, but for those that begin with STET_"
start_afresh 1
show='echo "$SHOP_NAME ${STET_SHOP_NAME-unset}"'
SHOP_NAME=setup "$PROGRAM" shop setup sh -c "$show > seen; exec ./renew"
expect_answer 0 "script unset" \
  env SHOP_NAME=script STET_SHOP_NAME=script "$PROGRAM" shop run --for 1m sh -c "$show"
expect_equal "$(cat seen)" "script unset"

echo "printf passes on a token that has a backslash"
printf '%s\n' '{"access_token":"a\\nb","refresh_token":"r","expires_in":600}' | shop sign-in
printf '%s\n' "$(shop get --for 1m)" | expect_answer 0 dropped shop rejected

echo "removing a damaged login lets a sign-in through, and forgets the spent tokens and the pace"
start_afresh 1
shop setup --pace 1h ./renew
expect_answer 0 access-1 shop get --for 1m
echo '{' > shop/login.json
expect_exit 74 sign_in 1
rm shop/login.json
sign_in 1
expect_answer 0 access-2 shop get --for 1m --wait 0s
expect_equal "$(paste -sd ' ' spent)" "renewal-0 renewal-0"
