# tokenshare

Lets unrelated scripts on one Linux machine share a login whose renewal token works only once. It
hands out the current access token from a private, locked folder, and renews it through a command of
yours when a job needs more time than the token has left.

Build it with `stet release -o out/tokenshare`, and put that folder on your PATH.

An existing folder works on. But once this version has saved its login, an older build refuses it with
74, so upgrade every copy that shares the folder.

## Setting up
Write a renewal command. It reads the renewal token as one line of input, sends it **once**, and
prints the marketplace's JSON reply, with `access_token`, `refresh_token` and `expires_in`. If it's
certain that it sent nothing, it prints `{"not_sent": true}`. Here's `renew.sh`:

```sh
#!/bin/sh
not_sent() { echo '{"not_sent": true}'; exit 1; }
curl -q -sS --head --max-time 20 -o /dev/null "$1" || not_sent  # Is the marketplace there?
IFS= read -r token || not_sent
printf %s "$token" | curl -q -sS --netrc-optional \
  -d grant_type=refresh_token --data-urlencode refresh_token@- "$1"
case $? in 6 | 7) not_sent ;; esac  # curl couldn't find the host, or couldn't connect.
```

Tokens are read from the text between the first `{` and the last `}` of a reply, which has to be one
JSON object. So other lines can't have a `{` before the reply or a `}` after it, and two objects, or
one that's cut short, give nothing. `not_sent` only counts with no text around it. The command's output
is a pipe, so all that it prints counts, in order, even if it opens `/dev/stdout` again.

Then name the command, and pass in the reply that the marketplace gave when you signed in:

```sh
tokenshare ~/.shop setup ./renew.sh https://market.example/oauth/token
tokenshare ~/.shop sign-in < reply.json
```

If that's a regular file, the token's lifetime counts from the file's modification time or the start
of `sign-in`, whichever is earlier. If no time is left, the sign-in still succeeds, and the first job
renews. Other input counts from the start of `sign-in`, so **a piped or copied reply has to be fresh.**

Options go before the renewal command. `--timeout 2m` changes how long it's given, from a minute. A
renewal is taken to cancel the old access token. If that keeps working, `--overlap` lets a renewal go
ahead while the jobs that began under it run. You can run `setup` again without losing the login.

If the marketplace's replies have no `expires_in`, or a null one, `--lifetime 30m` says how long their
tokens last, for renewals and sign-ins alike. A reply's own lifetime always wins. The setup in force
when a reply is adopted decides, so a later one leaves a recorded lifetime alone, and one without the
option stops assuming any. Without it, each request spends a renewal, keeps the new renewal token and
exits with 78.

## In scripts
```sh
tokenshare ~/.shop run --for 10m ./stock.sh          # The job finds the token in $ACCESS_TOKEN.
token=$(tokenshare ~/.shop get --for 10m --pid $$)   # Or a script asks for it.

# If the marketplace rejects the token, say so and ask again.
echo "$token" | tokenshare ~/.shop rejected || exit  # Stop at `kept`: you'd get the same token.
token=$(tokenshare ~/.shop get --for 5m --pid $$)

tokenshare ~/.shop status
```

A job *holds* its token for the time that it declared, and a renewal waits for every hold. With `run`
or `--pid`, the hold also ends when that process does, or asks again. Without either, even the
script's own next request may have to wait for it. `--wait 30s` limits the wait for other scripts
and for the pace.

A job that asks again gives up its hold, so that two such jobs can't wait for each other. Once the
request has had its turn at the folder, the earlier hold is over, whatever the answer and the setup,
unless the disk fails. Don't go on with the old token after that, since it may be renewed away. A request
whose `--wait` runs out before its turn changes nothing. Other jobs' holds from before `setup --overlap`
still count until they end.

A tokenshare that's suspended while it has the folder locked, as by Ctrl-Z in mid-renewal, holds up
every other command, even `status`. To clear that, find it in state T with `ps -C tokenshare -o
pid,stat,args`, and resume it with `fg` or `kill -CONT`, or end it with `kill -KILL`. The next script
then acts on the evidence, as below.

| Exit code | Meaning |
|-|-|
| 2, 65 | The command line, or standard input, is wrong |
| 69 | The marketplace's tokens are too short for this job |
| 74, 78 | The folder can't be used, or the setup lacks a working command or `--lifetime` |
| 75 | Try again later. `rejected` gives this with `kept` |
| 77 | Sign in again, or you signed out while the job waited |

`run` exits as its job does, or with 126 or 127 if that can't be started.

## Signing out
```sh
tokenshare ~/.shop sign-out
```

This forgets the login, with its holds and its count of dropped tokens, and keeps the setup. It prints
`signed out`, even if there was no login. From then until the next sign-in, `get`, `run` and `status`
exit with 77, and `rejected` prints `not current`. If it's killed or fails before it prints that, run it
again.

A job that's waiting when `signed out` is printed exits with 77, whatever it's waiting for, and however
soon you sign in again, even with the same reply. So it never runs against another account. A job that
starts after the sign-in is served, as is one that waits through a sign-in with no sign-out.

**The marketplace isn't told, so the tokens may still work there until they expire or you revoke them.**
It waits its turn at the folder, but not for jobs, which carry on with the token that they have. A
renewal command that's still running is given up on, and its reply is never adopted.

The output of renewals is removed, as is any draft of the login that a killed command left. The folder
still knows which renewal tokens were spent, by their fingerprints, and when the latest renewal began.
So the next sign-in can't bring back a spent token, or get ahead of the pace.

Your own files in the folder are left alone, with one limit. **A file that's named like
`renewal-123.reply` is taken for tokenshare's, and so is a `renewal-123.log` beside it,** whoever made
them. A renewal or a sign-out removes both. A `renewal-123.log` with no such reply is yours, and so is
any subfolder.

## Pacing the renewals
A script that lacks a permission may complain about every token, and each renewal then cancels the one
that other jobs hold. `setup --pace 5m` sets the least time from the start of one renewal to the start
of the next. Every renewal counts unless it's shown to be unsent, even one from before that setup. A
sign-in or sign-out neither restarts nor clears the pace, and a setup without the option lifts it.

**A job** that needs a renewal too soon waits, and notices a sign-in or a new setup. If `--wait` runs out
first, it exits with 75 and says how many seconds are left. Meanwhile a new job that the token covers
gets it if it will end by the time the pace and the holds are over, and otherwise waits for the new
token. Under `--overlap` it always gets it.

**A complaint** only drops an unexpired token once a *grace* has passed since the latest renewal began.
That's the pace, doubled for each token that has been dropped in a row, up to 16 times the pace: 5, 10,
20, 40, 80 and 80 minutes. The count returns to 0 when an expired token is dropped, a renewal replaces
one that wasn't dropped, a sign-in changes the login, or you sign out. During the grace, `rejected`
prints `kept`, says when a complaint would work, and exits with 75. It changes nothing, then or later,
so stop there:

```sh
while token=$(tokenshare ~/.shop get --for 5m --pid $$); do
  ACCESS_TOKEN=$token ./stock.sh && exit 0  # Say that this only fails if its token is rejected.
  case $(echo "$token" | tokenshare ~/.shop rejected) in
    dropped | 'not current') ;;
    kept) echo "the token was kept: check this script's permissions" >&2; exit 75 ;;
    *) break ;;
  esac
done
exit 1
```

`status` adds a line such as `pace: next renewal in 42s, 2 dropped in a row`.

The pace has two limits. **A token that really is dead is still handed out during its grace,** unless you
sign in afresh. And **a pace that's longer than the tokens last leaves gaps,** in which no job gets one.

## If a renewer dies
The token is marked as spent on the disk before the command gets it. The command runs in its own
session, as do the two *copiers* that carry its output and its errors into the folder. So it can finish
even if tokenshare is killed. The next script acts on what it finds:

| Evidence | What happens |
|-|-|
| A reply with tokens, however late | It's adopted |
| No mark, `not_sent` from a command that has ended (or can't be looked up and is past its timeout), or a token that tokenshare got back unread from the pipe | The token is tried again |
| A command that's still running, or has left a process that can print its reply | The script waits, and exits with 77 after the timeout |
| Anything else, such as an error, two objects, text around `not_sent`, or a reply lost to a power cut or a full disk | You're asked to sign in |

The latest attempt's output is in the folder, as `renewal-*.reply` and `renewal-*.log`. A copier shows in
`ps` as `/proc/self/exe --be-copier`, and ends once nothing has the command's output open. Killing it
can lose the reply, just as killing the command can.

## What's proved
"Saved" means that the system reported the write as
done. Times are by the folder's own clock, which never runs backward while a command has the folder.

1. **A renewal token is sent once.** The renewal command only gets a token that wasn't on record as
   spent, and only after it has been saved as spent. A login that can't be read is never taken for a new
   one. A token only comes off that record if it's shown to be unsent, in one of three ways:
   - Saving the record failed, so the command never got the token.
   - tokenshare got the whole token back unread from the pipe.
   - The command printed `not_sent`, its whole output is JSON, and it's over. That means that no process
     is found to have its output open, and that it has ended, or can't be looked up and is past its
     timeout.
2. **An old complaint does nothing.** A complaint about any token but the current one changes nothing
   in the login, and `rejected` never starts the renewal command.
3. **A token covers its job.** `get` and `run` only give out a token whose recorded lifetime covers
   `--for`, as of their last look at the clock. Once it has read the login, a job that the token covers
   may have to wait, which `--wait` can cut short. Otherwise it's only refused if you've signed out since
   it began, a renewal is overdue or a file operation fails.
4. **A job keeps its token.** Unless tokens overlap, its hold is saved before it gets the token. `get`
   and `run` neither renew over a hold nor drop it until its time is up, its process has ended or asks
   again, or they've adopted a newer reply. A process only counts as ended if its pid is reused, the
   system confirms that the pid is gone, or it's found to have exited, and if process 1's start time
   suggests the same boot and container. A failed lookup isn't enough. This doesn't protect a job from a
   complaint that drops the token, a new sign-in or a sign-out, each of which ends every hold.
5. **A renewal's evidence is used before you're asked to sign in.** The reply is read after checking on
   the command, so one that comes just then isn't missed. If it has a renewal token, or an access token
   with a lifetime, it's adopted and saved. A token that's shown to be unsent can be sent again. Short of
   a sign-out, `get`, `run` and `status` only ask for a sign-in if the login has no renewal token, or a
   renewal has ended or is overdue with nothing to adopt and no sign that it was unsent.
6. **The folder is private.** It's only locked, and its login and setup only read, once it has been seen
   to be yours and closed to others. A new folder is private, and tokenshare saves a new file with mode
   600. That says nothing of what the renewal command or a job writes.
7. **A lifetime isn't stretched.** The recorded lifetime is the one that was read from the reply, or the
   setup's if none was. It counts from before the renewal token was sent. For `sign-in`, it counts from
   before the input was read, or from the file's date if that's earlier.
8. **Renewals keep to the pace.** A renewal token is only sent once its renewal's start has been saved,
   and that start is at least the pace after the one before. The latest start stays on record until a
   later renewal takes its place, or its token is shown to be unsent.
9. **A complaint doesn't get ahead of the pace.** `rejected` never drops an unexpired token while the
   pace forbids a renewal. It keeps the current token if that's unexpired and within its grace, and
   then changes nothing in the login. Otherwise it drops it. The count of dropped tokens changes only as
   described above.
10. **Without a pace,** a complaint about the current token always drops it.
11. **A sign-out lasts until the next sign-in.** `sign-out` only prints its line once it has saved a
    login with no token and no renewal under way. A job that reads such a login is asked to sign in,
    and only `sign-in` can bring a token back. `sign-out` never starts the renewal command.
12. **A sign-out clears up.** After that save, and before it prints, it durably removes each file that
    it takes for a renewal's output or a draft of the login. No command removes a subfolder, or a log
    that has no reply beside it, and a log is gone for good before its reply is removed. Telling those
    files by their names is only tested, except that they never include the login or the setup.
13. That a second run finishes a sign-out is only tested.
14. That a reply isn't wiped by later output is only tested.
15. **A waiting job never gets a later sign-in's token.** A job reads the count of sign-outs before it
    first waits, and only has a turn if the count is still that, and no sign-out was under way. By the
    time that `sign-out` prints its line, it has saved a higher count, marked as under way. No command
    lowers the count.
16. **A job that asks again gives up its hold.** Unless a file operation fails, a turn that finds a hold
    of the job's saves the login, with no hold of that job's but one that it has just been given.

A job is only called too long for the marketplace's tokens if it's at least as long as the token's whole
recorded lifetime.

**Who waits is only partly proved.** The function that decides is proved to make a job wait only for a
hold or the pace, and to let no new job put off a renewal that's waiting. That `get` and `run` do as it
decides is only tested. And if a new job tries the waiting renewal, and that can't start or isn't sent,
the job may take the old token, so that the renewal waits for it too.

## What's only tested
- That a job waits for as long as `--wait` says, or for good without it, and notices a sign-in, a
  sign-out or a setup meanwhile. That it does get a token in the end, and that a hold does end with its
  process.
- That a good renewal token isn't lost between renewals, which would cost you a sign-in.
- The exit codes and messages, the seconds that they give, and what `status` and `rejected` print.
- That the lock keeps other scripts out, that a save survives a crash, and that the next command reads
  back what was saved, including `--lifetime` and `--pace`.
- That a command keeps to its folder if that's moved or swapped, and looks at the right attempt's files.
- Reading the command line, standard input and replies, and the fingerprints by which spent tokens are
  known. That includes finding a reply among other text, telling a missing `expires_in` from an unusable
  one, and finding the date of a sign-in's file.
- That an older folder works on, and that earlier renewals hold up no job without a pace.
- That a sign-out leaves no token in any file of tokenshare's, leaves running jobs and files with other
  names alone, and is finished by a second run if it's killed.
- That all of a renewal command's output reaches the folder, in order, however it's printed.
- Emptying the pipe, reading the clocks and a process's start time, telling from /proc that a process
  has exited, seeing who has a reply open, and putting off signals.
- The files' modes, passing the variable to a job, and keeping tokens out of messages and arguments.

The tests run the program against a simulated marketplace with kills, power cuts and a failing disk,
and with real processes that are killed at random. Other containers, reused pids, other users and a
sleeping machine are only simulated. Opening `/dev/stdout`, and launching a copier, are only tried with
real processes.

**Checked at run time:** a token is one line of printable ASCII, and a login is refused as damaged if
its next renewal token is on record as spent.

**Neither proved nor tested:** tokenshare has to trust that
- your command sends a token once and tells the truth
- nobody restores the folder from a backup, or uses a copy of the login elsewhere
- a removed file is gone, though its bytes may stay in the disk's free space, and NFS keeps it under
  another name while a renewal command has it open
- no other user writes in the folders above the login's, to swap it out and back as a renewal starts
- the date isn't set back across a reboot, when nothing else shows how long the machine was off
- containers that share the folder differ in the start time of process 1, and don't both hide it
- they agree on the time since boot, or else tokens, holds and the pace end early
