#!/bin/sh
# How a renewal command's output reaches the folder.
set -eu
. "$(dirname "$0")/helpers.sh"

echo "a reply outlasts a later step that opens /dev/stdout"
for step in 'echo renewed > /dev/stdout' 'rm -f x 2>/dev/stdout'; do
  sign_in 1
  shop setup sh -c "./renew; $step"
  expect_equal "$(shop get --for 1m)" access-1
done

echo "a reply that's itself printed to /dev/stdout is adopted"
sign_in 1
shop setup sh -c './renew > /dev/stdout'
expect_equal "$(shop get --for 1m)" access-1

echo "not_sent isn't believed after other text, even if it's printed to /dev/stdout"
sign_in 1
shop setup sh -c "./renew > /dev/null; echo sent; echo '{\"not_sent\": true}' > /dev/stdout"
expect_exit 77 shop get --for 1m
expect_exit 77 shop get --for 1m
expect_equal "$(cat spent)" renewal-0
