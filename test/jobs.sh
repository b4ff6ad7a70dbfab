#!/bin/sh
# Jobs that are real processes, and how their holds end.
set -eu
. "$(dirname "$0")/helpers.sh"

echo "a job gets the token, its arguments, streams and umask, and keeps its exit code"
start_afresh 600
umask 027
echo input > in
expect_exit 7 shop run --for 1m sh -c 'echo "$ACCESS_TOKEN $1 $(cat) $(cat <&3) $(umask)"; exit 7' \
  job --for < in 3< in
expect_equal "$(cat out)" "access-0 --for input input 0027"
expect_exit 127 shop run --for 1m ./missing
expect_exit 126 shop run --for 1m ./in

echo "a job that follows a renewal has its caller's signals and descriptors"
start_afresh 1
signals='^Sig(Blk|Ign)'
expect_equal "$(shop run --for 1m grep -E "$signals" /proc/self/status)" \
  "$(grep -E "$signals" /proc/self/status)"
start_afresh 1
expect_equal "$(shop run --for 1m ls /proc/self/fd)" "$(ls /proc/self/fd)"

echo "a renewal waits for a running job, but not for one that was killed"
start_afresh 600
"$PROGRAM" shop run --for 5m sh -c 'touch started; exec sleep 30' &
job=$!
wait_until test -e started
expect_exit 75 shop get --for 20m --wait 500ms
expect_equal "$(cat spent)" ""
kill -s KILL "$job"
expect_equal "$(shop get --for 20m --wait 20s)" access-1

echo "a script that asks again doesn't wait for itself"
start_afresh 600
expect_equal "$(shop get --for 5m --pid $$)" access-0
expect_exit 75 shop get --for 20m --wait 0s
expect_equal "$(shop get --for 20m --wait 0s --pid $$)" access-1
expect_exit 2 shop get --for 1m --pid 99999999

echo "two jobs that both ask again don't wait for each other"
start_afresh 600
for name in stock orders; do
  shop run --for 5m sh -c '
    touch "$0.started"
    until [ -e go ]; do sleep 0.05; done
    "$PROGRAM" shop get --for 20m --wait 20s --pid $$ > "$0.token"' "$name" &
  wait_until test -e "$name.started"
done
touch go
wait
expect_equal "$(cat stock.token) $(cat orders.token)" "access-1 access-1"

echo "a waiter that's been suspended holds nobody up once the jobs are done"
start_afresh 600
sleep 30 &
job=$!
expect_exit 0 shop get --for 1m --pid "$job"
"$PROGRAM" shop get --for 20m > token &
waiter=$!
wait_until grep -q "\"pid\":$waiter," shop/login.json

# With the lock held here, the waiter can't be stopped in the middle of a turn.
flock shop sh -c 'kill -s STOP "$0"; sleep 0.2' "$waiter"
expect_exit 75 shop get --for 2m --wait 0s
kill "$job"

# Nor does it if the renewal command has gone missing.
mv renew elsewhere
expect_equal "$(shop get --for 1s --wait 20s)" access-0
expect_exit 78 shop get --for 20m --wait 20s
mv elsewhere renew
expect_equal "$(shop get --for 2m --wait 20s)" access-1
kill -s CONT "$waiter"
wait "$waiter"
expect_equal "$(cat token)" access-1
