#!/bin/sh
# Sign-ins from real files, whose age counts against the token.
set -eu
. "$(dirname "$0")/helpers.sh"

# Starts afresh, with a reply for a one-hour token in a file that was modified at this time.
save_reply() {
  start_afresh 1
  cat > reply.json <<'END'
HTTP/1.1 200 OK
{"access_token":"access-saved","refresh_token":"renewal-saved","expires_in":3600}
END
  touch -d "$1" reply.json
}

echo "a token from a file that's 50 minutes old has 10 minutes left"
save_reply "50 minutes ago"
shop sign-in < reply.json
expect_equal "$(shop get --for 8m --pid $$)" access-saved
expect_equal "$(shop get --for 30m --pid $$)" access-1

# Signs in with reply.json as standard input, in one of the ways that a shell can arrange that.
sign_in_by() {
  case $1 in
    redirect) shop sign-in < reply.json ;;
    link) ln -sf reply.json link; shop sign-in < link ;;
    read_write) shop sign-in <> reply.json ;;
    partly_read) { read -r _; shop sign-in; } < reply.json ;;
    removed) { rm reply.json; shop sign-in; } < reply.json ;;
    pipe) cat reply.json | shop sign-in ;;
    named_pipe)
      mkfifo fifo
      cat reply.json > fifo &
      { wait; touch -r reply.json fifo; shop sign-in; } < fifo
      rm fifo
      ;;
  esac
}

echo "however a file is passed in, its token has no more time than is left, and no less"
for way in redirect link read_write partly_read removed pipe named_pipe; do
  for age in -1000000000 -600 0 600 3000 3600 7200 3000000000; do
    began=$(date +%s)
    save_reply "@$((began - age))"
    sign_in_by "$way"
    left=$(shop status | sed -n 's/.*expired$/0/p; s/.*valid for \(.*\)s$/\1/p')
    took=$(($(date +%s) - began + 1))

    most=$((age < 0 ? 3600 : age > 3600 ? 0 : 3600 - age))
    case $way in *pipe) most=3600 ;; esac
    [ "$left" -le "$most" ] && [ "$left" -ge $((most - took - 1)) ] ||
      fail "by $way, a reply that's ${age}s old was given ${left}s, and not ${most}s"

    # The renewal token is kept, even if the access token has no time left.
    echo access-saved | shop rejected > /dev/null
    expect_equal "$(shop get --for 1m) $(cat spent)" "access-1 renewal-saved"
  done
done
