# Shared by the scripts that run the built program, $PROGRAM. Each starts in an empty folder.

fail() { echo "$*" >&2; exit 1; }

expect_equal() { [ "$1" = "$2" ] || fail "expected '$2', but got '$1'"; }

expect_exit() {
  expected=$1
  shift
  code=0
  "$@" > out 2> err || code=$?
  [ "$code" = "$expected" ] || fail "$*: expected exit code $expected, but got $code: $(cat err)"
}

# Takes the exit code and the output that the command after them should give.
expect_answer() {
  answer_code=$1 answer=$2
  shift 2
  expect_exit "$answer_code" "$@"
  expect_equal "$(cat out)" "$answer"
}

# Looks for a pattern in what the last command under `expect_exit` printed to standard error.
expect_message() { grep -q -e "$1" err || fail "the message doesn't have '$1': $(cat err)"; }

wait_until() {
  for _ in $(seq 600); do
    if "$@"; then return; fi
    sleep 0.05
  done
  fail "this never happened: $*"
}

shop() { "$PROGRAM" shop "$@"; }

# The renewal command and the marketplace in one. It lists each token that it gets in `spent`, and
# holds its reply back while the file `stall` exists.
cat > renew <<'END'
#!/bin/sh
read -r token || { echo '{"not_sent": true}'; exit 1; }
echo "$token" >> spent
count=$(wc -l < spent)
for _ in $(seq 600); do [ -e stall ] || break; sleep 0.05; done
echo "{\"access_token\":\"access-$count\",\"refresh_token\":\"renewal-$count\",\"expires_in\":3600}"
END
chmod +x renew

# Signs in with an access token that lasts for this many seconds.
sign_in() {
  echo "{\"access_token\":\"access-0\",\"refresh_token\":\"renewal-0\",\"expires_in\":$1}" |
    shop sign-in
}

# Wipes the folder and the list of spent tokens, sets the folder up, and signs in as above.
start_afresh() {
  rm -rf shop
  : > spent
  shop setup ./renew
  sign_in "$1"
}
