# tokenshare

Lets unrelated scripts on one Linux machine share a login whose renewal token works only once. It
hands out the current access token from a private, locked folder, and renews it through a command of
yours when a job needs more time than the token has left.

Build it with `stet release -o out/tokenshare`, and put that folder on your PATH.

## Setting up
Write a renewal command. It reads the renewal token as one line of input, sends it **once**, and
prints the marketplace's JSON reply, with `access_token`, `refresh_token` and `expires_in`. If it's
certain that it sent nothing, it prints `{"not_sent": true}`. Here's `renew.sh`:

```sh
#!/bin/sh
not_sent() { echo '{"not_sent": true}'; exit 1; }
curl -q -sS --head --max-time 20 -o /dev/null "$1" || not_sent  # Is the marketplace there?
IFS= read -r token || not_sent
printf %s "$token" | curl -q -sS --netrc-optional \
  -d grant_type=refresh_token --data-urlencode refresh_token@- "$1"
case $? in 6 | 7) not_sent ;; esac  # curl couldn't find the host, or couldn't connect.
```

Then name it, and pass in the reply that the marketplace gave when you signed in:

```sh
tokenshare ~/.shop setup ./renew.sh https://market.example/oauth/token
tokenshare ~/.shop sign-in < reply.json
```

Options go before the command. `--timeout 2m` changes how long it's given, from a minute. If old
access tokens keep working after a renewal, `--overlap` lets a renewal go ahead while jobs run. You
can run `setup` again without losing the login.

## In scripts
```sh
tokenshare ~/.shop run --for 10m ./stock.sh          # The job finds the token in $ACCESS_TOKEN.
token=$(tokenshare ~/.shop get --for 10m --pid $$)   # Or a script asks for it.

# If the marketplace rejects the token, say so and ask again.
echo "$token" | tokenshare ~/.shop rejected
token=$(tokenshare ~/.shop get --for 5m --pid $$)

tokenshare ~/.shop status
```

A job *holds* its token for the time that it declared, and a renewal waits for every hold. With `run`
or `--pid`, the hold also ends when that process does, or asks again. Without either, even the
script's own next request may have to wait for it. `--wait 30s` limits the wait for other scripts.

| Exit code | Meaning |
|-|-|
| 2, 65 | The command line, or standard input, is wrong |
| 69 | The marketplace's tokens are too short for this job |
| 74, 78 | The folder can't be used, or the renewal command isn't set up |
| 75 | Try again later |
| 77 | Sign in again |

`run` exits as its job does, or with 126 or 127 if that can't be started.

## If a renewer dies
The token is marked as spent on the disk before the command gets it. The command runs in its own
session and prints straight into the folder, so it can finish even if tokenshare is killed. The next
script acts on what it finds:

| Evidence | What happens |
|-|-|
| A reply with tokens, however late | It's adopted |
| No mark, `not_sent` from a command that has ended (or can't be looked up and is past its timeout), or a token that tokenshare got back unread from the pipe | The token is tried again |
| A command that's still running | The script waits, and exits with 77 after the timeout |
| Anything else, such as an error, or a reply lost to a power cut or a full disk | You're asked to sign in |

The latest attempt's output is in the folder, as `renewal-*.reply` and `renewal-*.log`.

## What's proved
- A renewal token is only given to the command if it wasn't on record as spent, and after a login
  that records it as spent has been saved. It only comes off that record if the save failed before it
  was sent, or the evidence is judged to show that it wasn't sent.
- A complaint about any token but the current one has no effect on the login, and `rejected` never
  starts the renewal command.
- The token that's chosen for a job has a recorded lifetime that covers it, as of the last look at
  the clock. The folder's time never runs backward from its saved reading.
- A renewal is only chosen when no recorded hold has time left, and a new job never puts off a
  renewal that's recorded as waiting. Recording or ending one job's hold doesn't drop another's.
- Evidence with tokens in it is always judged fit to adopt, and adopting keeps a new renewal token.

## What's only tested
Everything that touches the system: the lock, what survives a crash, private file modes, gathering
the evidence, telling whether a process has ended, and printing the token. So are reading replies
and the fingerprints by which spent tokens are known. The tests run the program against a simulated
marketplace with kills, power cuts and a failing disk, and with real processes that are killed at
random.

It has to trust that your command sends a token once and tells the truth, and that nobody restores
the folder from a backup or uses a copy of the login elsewhere.
