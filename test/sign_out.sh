#!/bin/sh
# Sign-outs with real files, jobs and renewal commands.
set -eu
. "$(dirname "$0")/helpers.sh"

expect_files() { expect_equal "$(LC_ALL=C ls -A shop | paste -sd ' ')" "$1"; }

expect_signed_out() {
  expect_exit 77 shop get --for 1m
  expect_equal "$(cat out)" ""
  expect_message sign
  expect_exit 77 shop status
  expect_equal "$(cat out)" "access token: none
renewal: none, sign in again"
}

echo "a sign-out ends the login, and the next sign-in finds the setup"
cat > renew.sh <<'END'
read -r token
case $token in
  r0) echo '{"access_token":"a1","refresh_token":"r1","expires_in":7200}' ;;
  s0) echo '{"access_token":"b1","refresh_token":"s1"}' ;;
  *) echo '{"error":"invalid_grant"}' ;;
esac
END
shop setup --lifetime 30m sh renew.sh
echo '{"refresh_token":"r0"}' | shop sign-in
expect_equal "$(shop get --for 1h)" a1
expect_exit 0 shop sign-out
expect_equal "$(cat out)" "signed out"
expect_signed_out
echo '{"refresh_token":"s0"}' | shop sign-in
expect_equal "$(shop get --for 20m --wait 0s)" b1

echo "no token stays in a reply, a log or a draft, and the seller's files are left alone"
start_afresh 1
shop setup sh -xc 'reply=$(./renew); echo "$reply"'
expect_equal "$(shop get --for 1m)" access-1
grep -q renewal-1 shop/renewal-*.log
cp shop/login.json shop/.login.json.49b54b82f1ecb566-2.saving~
mkdir shop/old
touch shop/.login.json.swp shop/renewal-01.log shop/old/renewal-1.reply
expect_exit 0 shop sign-out
expect_exit 1 grep -rE '(access|renewal)-[01]' shop
expect_files ".login.json.swp login.json old renewal-01.log setup.json"
[ -e shop/old/renewal-1.reply ] || fail "a file in the seller's own folder was removed"

echo "the seller's dated log, and a subfolder that's named like a log, outlast renewals and sign-outs"
start_afresh 1
echo mine > shop/renewal-20270109.log
mkdir shop/renewal-0.log
echo mine > shop/renewal-0.log/note
expect_equal "$(shop get --for 1m)" access-1
expect_equal "$(shop sign-out)" "signed out"
expect_files "login.json renewal-0.log renewal-20270109.log setup.json"
expect_equal "$(cat shop/renewal-20270109.log shop/renewal-0.log/note | paste -sd ' ')" "mine mine"

echo "a running job carries on, and a waiting one is asked to sign in"
start_afresh 1800
touch stall
shop run --for 10m sh -c 'touch started
  for _ in $(seq 600); do [ -e stall ] || break; sleep 0.05; done
  echo "$ACCESS_TOKEN"' > token &
job=$!
wait_until test -e started
expect_exit 77 shop get --for 45m --wait 30s &
waiter=$!
wait_until sh -c '"$PROGRAM" shop status | grep -q waiting'
expect_equal "$(shop sign-out)" "signed out"
wait "$waiter"
[ ! -s token ] || fail "the sign-out waited for the job"
rm stall
wait "$job"
expect_equal "$(cat token) $(cat spent)" "access-0 "

echo "jobs that were waiting don't run against an account that's signed in to at once"
start_afresh 1800
expect_exit 0 shop get --for 20m
waiters=
for _ in 1 2 3 4 5; do
  shop run --for 40m --wait 30s touch ran 2> /dev/null &
  waiters="$waiters $!"
done
wait_until sh -c '"$PROGRAM" shop status | grep -q "5 waiting"'
echo '{"access_token":"b0","refresh_token":"s0","expires_in":3600}' > other.json
shop sign-out > /dev/null
shop sign-in < other.json
for waiter in $waiters; do expect_exit 77 wait "$waiter"; done
[ ! -e ran ] || fail "a job ran"
expect_equal "$(shop get --for 40m)" b0

echo "a renewal command that answers after a sign-out leaves nothing in the folder"
start_afresh 1
shop setup sh -c './renew; touch answered'
touch stall
"$PROGRAM" shop get --for 1m &
helper=$!
wait_until test -s spent
kill -s KILL "$helper"
expect_equal "$(shop sign-out)" "signed out"
[ ! -e answered ] || fail "the sign-out waited for the renewal command"
rm stall
wait_until test -e answered
expect_signed_out
expect_files "login.json setup.json"
expect_exit 1 grep -rE '(access|renewal)-[01]' shop
echo '{"refresh_token":"renewal-0"}' | expect_exit 65 shop sign-in
