#!/bin/sh
# How a renewal command's output reaches the folder.
set -eu
. "$(dirname "$0")/helpers.sh"

echo "a reply outlasts a later step that opens /dev/stdout"
for step in 'echo renewed > /dev/stdout' 'rm -f x 2>/dev/stdout'; do
  start_afresh 1
  shop setup sh -c "./renew; $step"
  expect_equal "$(shop get --for 1m)" access-1
done

echo "a reply that's itself printed to /dev/stdout is adopted"
start_afresh 1
shop setup sh -c './renew > /dev/stdout'
expect_equal "$(shop get --for 1m)" access-1

echo "not_sent isn't believed after other text, even if it's printed to /dev/stdout"
start_afresh 1
shop setup sh -c "./renew > /dev/null; echo sent; echo '{\"not_sent\": true}' > /dev/stdout"
expect_exit 77 shop get --for 1m
expect_exit 77 shop get --for 1m
expect_equal "$(cat spent)" renewal-0

echo "the reply outlasts such a step after its helper is killed, and no copier has the helper's name"
start_afresh 1
shop setup sh -c './renew > /dev/stdout; echo renewed > /dev/stdout; touch answered'
touch stall
ln -s "$PROGRAM" "helper-$$"
setsid "./helper-$$" shop get --for 1m &
helper=$!
wait_until test -s spent
expect_equal "$(grep -lx "helper-$$" /proc/[0-9]*/comm 2> /dev/null)" "/proc/$helper/comm"
kill -s KILL -- "-$helper"
rm stall
wait_until test -e answered
expect_equal "$(shop get --for 1m) $(cat spent)" "access-1 renewal-0"

echo "a job has no child that it didn't start, even if the renewal command leaves a process behind"
for leftover in 'true' 'sleep 60 & echo $! > leftover'; do
  start_afresh 1
  shop setup sh -c "$leftover; ./renew"
  list_children='echo children:; exec grep -ls "^PPid:.$$\$" /proc/[0-9]*/status'
  expect_equal "$(shop run --for 1m sh -c "$list_children")" children:
done
kill "$(cat leftover)"

echo "a command that prints to /dev/stdout and keeps its own logs, through holds and a sign-out"
rm -rf shop
cat > renew.sh <<'END'
read -r token
echo renewing >> shop/renewal-20270109.log
mkdir -p shop/renewal-0.log && echo mine > shop/renewal-0.log/note
case $token in
  r0) sleep 2
      echo '{"access_token":"a1","refresh_token":"r1","expires_in":3600}'
      echo renewed > /dev/stdout ;;
  r1) echo '{"access_token":"a2","refresh_token":"r2","expires_in":7200}' > /dev/stdout
      rm -f x 2>/dev/stdout ;;
  *) echo '{"error":"invalid_grant"}' ;;
esac
END
shop setup sh renew.sh
echo '{"refresh_token":"r0"}' | shop sign-in
expect_equal "$(shop get --for 20m --pid 1)" a1
expect_exit 69 shop get --for 2h --pid 1
expect_equal "$(cat out)" ""
expect_equal "$(shop get --for 3599s --wait 0s)" a2
expect_equal "$(shop sign-out)" "signed out"
echo '{"access_token":"b0","refresh_token":"s0","expires_in":1800}' | shop sign-in
expect_equal "$(shop run --for 1m cat shop/renewal-20270109.log shop/renewal-0.log/note)" "renewing
renewing
mine"
