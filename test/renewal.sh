#!/bin/sh
# Renewals with real processes, pipes, locks and signals.
set -eu
. "$(dirname "$0")/helpers.sh"

echo "forty scripts share one renewal"
start_afresh 1
for script in $(seq 40); do shop get --for 1m > "token-$script" & done
wait
expect_equal "$(cat token-* | grep -c '^access-1$')" 40
expect_equal "$(cat spent)" renewal-0

echo "the folder is private whatever the umask, and is refused once it isn't"
(umask 0; start_afresh 1; expect_exit 0 shop get --for 1m)
expect_equal "$(find shop -perm /077)" ""
chmod g+rx shop
expect_exit 74 shop get --for 1m

echo "no token is in the renewal command's arguments or variables"
start_afresh 1
shop setup sh -c 'cat /proc/$$/cmdline /proc/$$/environ > seen; exec ./renew'
expect_exit 0 shop get --for 1m
shop run --for 1m sh -c 'cat /proc/$$/cmdline >> seen'
expect_exit 1 grep -aE '(access|renewal)-[01]\b' seen

echo "a script with another folder and PATH can renew"
start_afresh 1
here=$PWD
expect_equal "$(cd / && PATH=/nowhere "$PROGRAM" "$here/shop" get --for 1m)" access-1

echo "a script in a folder of its own can renew"
start_afresh 1
mkdir orders
expect_equal "$(cd orders && "$PROGRAM" "$here/shop" get --for 1m)" access-1

echo "the reply is adopted after the helper's whole process group is killed"
start_afresh 1
touch stall
setsid "$PROGRAM" shop get --for 1m &
helper=$!
wait_until test -s spent
kill -s KILL -- "-$helper"
shop get --for 1m > token &
sleep 0.5
rm stall
wait
expect_equal "$(cat token) $(cat spent)" "access-1 renewal-0"

echo "a reply with the seller's name in Latin-1 is adopted"
start_afresh 1
shop setup sh -c './renew | LC_ALL=C sed "$0"' "$(printf 's/}/,"seller":"M\374ller"}/')"
expect_equal "$(shop get --for 1m)" access-1

echo "a reply with text around it is adopted, but not_sent with text around it isn't believed"
start_afresh 1
shop setup sh -c 'echo renewing; ./renew; printf 200'
expect_equal "$(shop get --for 1m)" access-1
start_afresh 1
shop setup sh -c "echo '{\"not_sent\": true}'; ./renew > /dev/null; echo sent"
expect_exit 77 shop get --for 1m
expect_exit 77 shop get --for 1m
expect_equal "$(cat spent)" renewal-0

echo "a marketplace whose replies come with text around them, and mostly have no lifetime"
rm -rf shop
cat > terse.sh <<'END'
read -r token
case $token in
  r0) echo '{"access_token":"a1","refresh_token":"r1"}' ;;
  r1) printf 'renewing\n{\n  "access_token": "a2",\n  "refresh_token": "r2",\n  "shop": {"id": 7}\n}200' ;;
  r2) printf 'HTTP/1.1 200 OK\r\n\r\n{"access_token":"a3","refresh_token":"r3","expires_in":3600}\ndone\n' ;;
  *) echo '{"error":"invalid_grant"}' ;;
esac
END
shop setup sh terse.sh
printf 'HTTP/1.1 200 OK\r\n\r\n{"access_token":"a0","refresh_token":"r0"}\n200\n' | shop sign-in
expect_exit 78 shop get --for 1m
expect_message --lifetime
shop setup --lifetime 30m sh terse.sh
expect_equal "$(shop get --for 20m)" a2
expect_exit 69 shop get --for 30m
expect_equal "$(echo a2 | shop rejected)" dropped
expect_equal "$(shop get --for 45m)" a3

echo "a command that dies with the token calls for a sign-in"
start_afresh 1
shop setup sh -c 'cat >> spent; kill -s KILL $$'
expect_exit 77 shop get --for 1m
expect_exit 77 shop get --for 1m
expect_equal "$(cat spent)" renewal-0

echo "a reply that's still in a filter as the command exits is adopted"
start_afresh 1
shop setup bash -c 'exec 2> /dev/null; exec > >(sleep 0.5; cat); ./renew'
expect_equal "$(shop get --for 1m --wait 0s)" access-1

echo "a process that the command leaves behind doesn't hold up a reply that has come"
start_afresh 1
shop setup sh -c 'sleep 60 & echo $! > leftover; ./renew'
expect_exit 0 timeout 30 "$PROGRAM" shop get --for 1m
kill "$(cat leftover)"

echo "not_sent isn't believed while a child, or a command in another container, can still print"
for send_later in '(echo "$token" | ./renew) &' 'echo "$token" | ./renew'; do
  start_afresh 1
  touch stall
  shop setup --timeout 1s sh -c "read -r token; echo '{\"not_sent\": true}'; $send_later"
  expect_exit 77 shop get --for 1m
  sed -i 's/"init_start_time":[0-9]*/"init_start_time":-1/' shop/login.json
  expect_exit 77 shop get --for 1m
  rm stall
  wait_until grep -q access-1 shop/renewal-*.reply
  expect_equal "$(cat spent)" renewal-0
done

echo "a command that exits or hangs without reading the token costs nothing"
for command in 'exit 1' 'sleep 20; ./renew'; do
  start_afresh 1
  shop setup --timeout 1s sh -c "$command"
  expect_exit 75 shop get --for 1m
  shop setup ./renew
  expect_equal "$(shop get --for 1m)" access-1
done

echo "a command that hangs without reading the token is killed"
start_afresh 1
shop setup --timeout 1s sh -c 'exec flock hung sleep 60'
expect_exit 75 shop get --for 1m
expect_exit 0 flock --wait 10 hung true

echo "a command that reads any of the token, even without its newline, never gets it again"
for count in 1 8 9; do
  start_afresh 1
  shop setup sh -c "dd bs=1 count=$count >> spent"
  expect_exit 77 shop get --for 1m
  expect_exit 77 shop get --for 1m
  expect_equal "$(cat spent)" "$(printf renewal-0 | head -c "$count")"
done

echo "an overdue command that left only the newline isn't killed, and its reply is adopted"
start_afresh 1
touch stall
shop setup --timeout 2s sh -c '{ dd bs=1 count=9; echo; } | ./renew'
expect_exit 77 shop get --for 1m
rm stall
wait_until shop status > /dev/null
expect_equal "$(shop get --for 1m) $(cat spent)" "access-1 renewal-0"

echo "a link that's pointed at another login in mid-renewal leaves that one alone"
start_afresh 1
"$PROGRAM" other setup ./renew
echo '{"refresh_token":"other"}' | "$PROGRAM" other sign-in
saved=$(cat other/login.json)
ln -s shop current
shop setup sh -c 'until grep -q sent shop/login.json; do sleep 0.05; done; ln -sfn other current'
expect_exit 75 "$PROGRAM" current get --for 1m
expect_equal "$(cat other/login.json)" "$saved"

echo "the reply is adopted if the folder is moved in mid-renewal"
start_afresh 1
shop setup sh -c './renew; mv shop moved'
expect_equal "$(shop get --for 1m)" access-1

echo "a token that's larger than a pipe arrives whole"
start_afresh 1
large=$(head -c 300000 /dev/zero | tr '\0' x)
echo "{\"refresh_token\":\"$large\"}" | shop sign-in
expect_exit 0 shop get --for 1m
[ "$(cat spent)" = "$large" ] || fail "the token was damaged"

echo "under --overlap, a job tries again at once what the job before it couldn't send"
rm -rf shop
cat > offline.sh <<'END'
read -r token
if [ ! -e online ]; then touch online; echo '{"not_sent": true}'; exit 1; fi
case $token in
  r0) echo '{"access_token":"a1","refresh_token":"r1","expires_in":3600}' ;;
  *) echo '{"error":"invalid_grant"}' ;;
esac
END
first_reply='{"access_token":"a0","refresh_token":"r0","expires_in":1800}'
expect_answer 0 "" shop setup --overlap sh offline.sh
echo "$first_reply" | expect_answer 0 "" shop sign-in
expect_answer 0 a0 shop get --for 20m
expect_answer 75 "" shop get --for 40m --wait 0s
expect_message reach
expect_answer 7 a1 shop run --for 40m --wait 0s sh -c 'echo "$ACCESS_TOKEN"; exit 7'
echo a0 | expect_answer 0 "not current" shop rejected
echo "$first_reply" | expect_answer 65 "" shop sign-in
expect_message spent
expect_answer 0 a1 shop get --for 50m --wait 0s
