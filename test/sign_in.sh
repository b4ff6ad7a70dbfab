#!/bin/sh
# Sign-ins from real files, whose age counts against the token.
set -eu
. "$(dirname "$0")/helpers.sh"

# Starts afresh, with a reply for a one-hour token in a file that was modified at this time.
save_reply() {
  sign_in 1
  echo '{"access_token":"access-saved","refresh_token":"renewal-saved","expires_in":3600}' > reply.json
  touch -d "$1" reply.json
}

echo "a token from a file that's 50 minutes old has 10 minutes left"
save_reply "50 minutes ago"
shop sign-in < reply.json
expect_equal "$(shop get --for 8m --pid $$)" access-saved
expect_equal "$(shop get --for 30m --pid $$)" access-1
