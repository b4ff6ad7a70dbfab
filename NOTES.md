# Notes
A *helper* is one run of tokenshare, and a *job* is the work that a script asks it for a token for.

## Open questions
None.

## Rules that must always hold
1. A renewal token that may have been spent is never sent again, whatever is killed or loses power.
2. A complaint about a token that has been replaced never causes another renewal.
3. A job only gets a token whose recorded lifetime covers the time that it declared. That lifetime is
   never longer than the reply says, or than `--lifetime` where the reply doesn't say.
4. A token isn't renewed from under a job that's still within the time that it declared, unless that
   job has asked again, the token has been dropped or replaced by a sign-in, the seller has signed
   out, or tokens overlapped when it asked. A process that's still there keeps its hold, even if
   looking it up fails.
5. Once a helper has had its turn at the folder, its job's earlier hold is over, unless the disk fails.
6. Short of a sign-out, nobody is asked to sign in again while the saved evidence has a reply to
   adopt, or shows that the renewal token was never sent. Nothing that the renewal command prints
   later wipes that evidence.
7. Other users of the machine can't read the tokens.
8. A renewal never begins sooner than the pace after one that may have reached the marketplace,
   whatever is killed or loses power. Until one may begin, no complaint takes away an unexpired token.
9. After `signed out` is printed, no job that asks gets a token until the next sign-in, even after a
   power cut. One that was already waiting doesn't get that sign-in's token either.
10. When `signed out` is printed, no file that tokenshare made in the folder has the text of a token.
    If `sign-out` is killed before then, running it again finishes the job.

## Other rules
### Replies
- Tokens are read from the text between a reply's first `{` and its last `}`, which has to be one JSON
  object. So two objects, one that's cut short, or one with a later `}` give nothing. `not_sent` only
  counts with no text around it.
- A reply needn't be UTF-8, and of a repeated field the last counts. Neither is allowed with
  `not_sent`.
- A reply without a usable access token still gives its renewal token, and a sign-in needs only that.
  A reply whose renewal token is missing or already spent still gives its access token.
- `--lifetime` stands in for a missing or null `expires_in`, going by the setup in force when the reply
  is adopted. One that's there but unusable, such as 0, makes the access token unusable.
- With no lifetime from either, each job spends a renewal, keeps the new renewal token and exits with
  78. If the reply has only an access token, it asks for a sign-in, until a setup gives the lifetime.
- Any error from the marketplace, even a 429 or a 503, may have spent the token, so it calls for a
  sign-in. A renewal command that knows better can print `{"not_sent": true}` instead.

### The renewal command
- Its exit code is ignored, since that isn't saved if the helper has died.
- It isn't told if its output can't be written, as on a full disk. If a copier can't be started, no
  token is spent, and the job is told that the renewal command can't be run.
- It counts as running while any process has its output open, even one that it left behind. A reply
  with tokens doesn't wait for such a process, but `not_sent` does. Only a local disk shows this.
- If it's overdue and has read the token, it's never killed. If it hasn't, it's killed with its
  process group, so long as the helper that started it is still there.

### Time
- A renewal starts when its token is marked as spent, which is after the renewal command is started
  and before that gets the token. The new token's lifetime and the pace both count from then, even if
  the pace is set later. A job's time counts from when its hold is recorded.
- Setting the date back doesn't lengthen a lifetime, a hold, the pace or a grace. Setting it forward
  shortens them all.

### Jobs
- While a helper waits to renew, a new job gets the old token only if it will end by the time the
  holds and the pace are both over. Once they are, any job tries that renewal, and if it can't start
  or isn't sent, still gets the old token if that covers it. With both `--overlap` and `--pace`, a
  job that the token covers neither gives way to a waiting renewal nor tries it.
- When `--wait` runs out, the message gives the pace's seconds if that forbids the renewal that the job
  was waiting for, even if holds do too, or the renewal is another's. It doesn't if the job was waiting
  for a renewal that's under way, or never got the folder's lock.
- A job that's as long as a renewed token's whole lifetime is refused, with no renewal until that
  token expires. A shorter one that the new token doesn't cover, because the renewal took so long, is
  told to try again. An assumed lifetime counts here too, even if `--lifetime` has since been raised.
- While a sign-in is needed, the access token still goes to the jobs that it covers, with a warning.
  The exception is while an overdue renewal command is running.
- A helper has no turn, and changes nothing, if its `--wait` runs out at the lock, or the folder is
  damaged, not private or not set up. One that fails to save the end of its job's hold exits with 74,
  whatever the job would have been told.
- Holds from before `setup --overlap` still count, and a setup that drops the option only protects the
  jobs that follow.

### Complaints
- `rejected` exits with 0 for `dropped` or `not current`. A complaint that's `kept` isn't acted on later.
  Tokens are compared by their text, so one that's issued again is current again.
- The seconds that come with `kept` run to the end of the grace or the token's expiry, whichever is
  first. Like all of the pace's seconds, they're rounded up.
- The count of tokens dropped in a row returns to 0 when an expired token is dropped, a renewal
  replaces one that wasn't dropped, a sign-in changes the login, or the seller signs out. A renewal that
  finds no access token to replace leaves it alone. It goes on past 4, though the grace stops growing.
- Under a pace, `status` adds a line such as `pace: next renewal in 42s, 2 dropped in a row`.

### Signing in and out
- A sign-in or a sign-out gives up on any renewal that's under way. Its reply is never adopted, and it
  counts for the pace for good, whatever the renewal command says later.
- A sign-in succeeds even if its access token has no time left, and a sign-out even if there's no login.
  Until the next sign-in, `get`, `run` and `status` then exit with 77.
- A sign-in with a spent renewal token is refused, and one with the current renewal token changes
  nothing. After a sign-out, a reply whose renewal token was never sent counts as a new one.
- A job that had its turn at the folder before a sign-out may still be given its token just after. One
  that's waiting exits with 77 at its next turn, or when its `--wait` runs out, and changes nothing. One
  that waits through a sign-in with no sign-out is served.
- A sign-out has the folder locked while it prints. One that's killed after it has forgotten the login
  counts for waiting jobs. Until it's run again or a sign-in comes, new jobs may then get 77 without
  waiting for their turn.
- A sign-out leaves the setup as it is, even if the seller wrote a token into the renewal command's
  arguments. If the login is damaged, it exits with 74 and removes nothing.

### The folder and the machine
- A folder that's another user's, or is open to others, is refused, but those above it are trusted. A
  helper keeps to the folder that it began in, even if that's moved, but it won't start a renewal once
  the path leads elsewhere.
- In `renewal-N.reply`, N is a number with no leading zero. A link counts as a file, whatever it leads
  to. A subfolder with that name isn't a reply, so a `renewal-N.log` beside it is the seller's.
- A fingerprint of each spent token is kept for good, which is 300 KB a year at one renewal an hour.
- Processes are looked up in /proc. One that it hides, or can't show just then, is taken to be running
  while its pid is in use, so `--pid` accepts it. One from another container or an earlier boot can't
  be looked up. Such a job holds the token for all of its declared time, such a renewal command is
  taken to run at least until its timeout, and such a helper to wait until the token is replaced.
