# Notes

## Open questions
None.

## Rules that must always hold
1. A renewal token that may have been spent is never sent again, whatever is killed or loses power.
2. A complaint about a token that has been replaced never causes another renewal.
3. A script only gets a token whose recorded lifetime covers the job that it declared.
4. A token isn't renewed from under a job that's still within the time that it declared, unless that
   job has asked again, the token has been dropped or replaced by a sign-in, the seller has signed
   out, or tokens overlapped when it asked. A process that's still there keeps its hold, even if
   looking it up fails.
5. Short of a sign-out, nobody is asked to sign in again while the saved evidence has a reply to
   adopt, or shows that the renewal token was never sent.
6. Other users of the machine can't read the tokens.
7. A token is never recorded as lasting longer than its reply says, or than `--lifetime` where the
   reply doesn't say.
8. A renewal never begins sooner than the pace after one that may have reached the marketplace,
   whatever is killed or loses power.
9. A complaint never takes away an unexpired token while the pace forbids its renewal.
10. Without `--pace`, earlier renewals and dropped tokens hold up no job and no complaint. A folder
    from before the option works on.
11. After `signed out` is printed, no script that asks gets a token until the next sign-in, even after
    a power cut.
12. By then, no file that tokenshare made in the folder has the text of a token.
13. If `sign-out` is killed partway, running it again finishes the job.
14. A reply with tokens that the renewal command has printed isn't wiped by what it prints later.
15. A job that was waiting at a sign-out never gets a token from a later sign-in.
16. Once a request has had its turn at the folder, that job's earlier hold is over, unless the disk fails.

## Other rules
- The renewal command's exit code is ignored, since that isn't saved if the helper has died.
- A `}` that's printed after a reply leaves its tokens in the reply's file, but they aren't adopted.
- The renewal command isn't told if its output can't be written, as on a full disk. If a copier can't
  be started, no token is spent, and the job is told that the command can't be run.
- Any error from the marketplace, even a 429 or a 503, may have spent the token, so it calls for a
  sign-in. A command that knows better can print `{"not_sent": true}` instead.
- A renewed token's lifetime counts from the start of its renewal. A job's time counts from when its
  hold is recorded.
- Setting the date back doesn't lengthen a lifetime, a hold, the pace or a grace. Setting it forward
  shortens them all.
- While a script waits to renew, a new job gets the old token only if it will end by the time the
  holds and the pace are both over. Otherwise it waits for the new token.
- Once they're over, any job tries the renewal that another is waiting for. If that can't start or
  isn't sent, the job still gets the old token if that covers it.
- With both `--overlap` and `--pace`, a job that the token covers neither waits nor renews for another.
- A renewal starts when its token is marked as spent, which is after its command is started and before
  that gets the token. It counts for the pace until it's shown to be unsent. One that a sign-in or a
  sign-out gave up on counts for good, whatever its command says later.
- When `--wait` runs out, the message names `--pace` if that forbids the renewal that the job was
  waiting for, even if holds do too, or the renewal is another's. It doesn't if the job was waiting
  for a renewal that's under way, or never got the folder's lock.
- A job that's as long as a renewed token's whole lifetime is refused, with no renewal until that
  token expires. A shorter one that the new token doesn't cover, because the renewal took so long, is
  told to try again. An assumed lifetime counts here too, even if `--lifetime` has since been raised.
- `rejected` exits with 0 for `dropped` or `not current`, and with 75 for `kept`. After a drop, the next
  job renews. Tokens are compared by their text, so one that's issued again is current again.
- The seconds that come with `kept` run to the end of the grace or the token's expiry, whichever is
  first. Like all of the pace's seconds, they're rounded up.
- A renewal that finds no access token to replace leaves the count of dropped tokens alone, even if
  that's because the last reply had none. The count goes on past 4, though the grace stops growing.
- A reply without a usable access token still gives its renewal token, and a sign-in needs only that.
  A reply whose renewal token is missing or already spent still gives its access token.
- An `expires_in` that's there but unusable, such as 0, makes the access token unusable, whatever
  `--lifetime` says.
- Without `--lifetime`, a renewal whose reply has an access token and nothing else isn't adopted, and
  asks for a sign-in. A later setup with the option lets it be adopted.
- A reply needn't be UTF-8, and of a repeated field the last counts. Neither is allowed with
  `not_sent`.
- While a sign-in is needed, the access token still goes to the jobs that it covers, with a warning.
  The exception is while an overdue renewal command is running.
- A renewal command counts as running while any process has its output open, even one that it left
  behind. That doesn't hold up a reply with tokens, but `not_sent` only counts once it's closed. Only
  a local disk shows this.
- An overdue command that has read the token is never killed. One that hasn't is killed, with its
  process group, if the helper that started it is still there.
- A sign-in gives up on any renewal that's under way, and ends all holds. One with a spent renewal
  token is refused, and one with the current renewal token changes nothing.
- A sign-out keeps the fingerprints of spent tokens and the start of the latest renewal, since rules 1
  and 8 outrank starting afresh. A renewal token that was never sent can be signed in with again, and
  its reply then counts as a new one.
- A job that had its turn at the folder before a sign-out may still be given its token just after. One
  that's waiting exits with 77 at its next turn, or when its `--wait` runs out, and changes nothing.
- A sign-out has the folder locked while it prints. One that's killed after it has forgotten the login
  counts for waiting jobs. Until it's run again or a sign-in comes, new jobs may then get 77 without
  waiting for their turn.
- In `renewal-N.reply`, N is a number with no leading zero. A link counts as a file, whatever it leads
  to. A subfolder with that name isn't a reply, so a `renewal-N.log` beside it is the seller's.
- A sign-out leaves the setup as it is, even if the seller wrote a token into the renewal command's
  arguments. If the login is damaged, it exits with 74 and removes nothing.
- A request has no turn if the folder is refused as damaged, not private or not set up. One that fails
  to save the end of its job's hold exits with 74, whatever it would have been told.
- Under `--overlap` no holds are recorded, so a setup without it only protects the jobs that follow.
- The renewal command gets the working folder and PATH of `setup`, and the other variables of
  whichever script renews.
- A folder that's another user's, or is open to others, is refused, but those above it are trusted. A
  command keeps to the folder that it began in, even if that's moved, but it won't start a renewal once
  the path leads elsewhere.
- Processes are looked up in /proc. A job from another container or an earlier boot may not be found
  there, and then holds the token for all of its declared time. Such a renewal command is taken to run
  at least until its timeout, and such a waiting script to wait until the token is replaced.
- A process that /proc hides, or can't show just then, is taken to be running while its pid is in use.
  So `--pid` accepts it.
- A fingerprint of each spent token is kept for good, which is 300 KB a year at one renewal
  an hour.
