# Reviews

## 2027-01-09, at a753bdd
One small bug. Nothing that I tried got a spent renewal token sent again, a renewal out of an old
complaint, or a token that was recorded as too short for its job, outside the gaps listed below.

### What I tried
All of it with the built program and real processes.
- About 100 kills of a renewing `get`, one at each call that opens, writes, syncs, renames, removes or
  locks, each followed by another `get` and by a killed and repeated `sign-out`. No token was sent
  twice, no sign-in was needed and no token was left in the folder.
- Replies with odd escapes, numbers and nesting, errors, and lifetimes from 0.5 to 1e300. Sign-in files
  dated from 1901 to 2400. Paces from 1us to 11,000 years. Slow, overdue and lingering renewal commands.
- Jobs that are zombies, have lost their main thread or have odd names. What a job inherits: signals,
  limits, open files, and arguments and variables that aren't UTF-8. Closed and full output.
- A login that's cut short or a link, a folder reached by a link, a deleted working folder, strange
  files in the folder, a new setup during a job, and `get` piped into `rejected`.
- Up to 300 waiting scripts, and 50,000 spent tokens. They always shared one renewal. With 20 waiting,
  other commands answered at once, and with 300 they took up to 9 s.

I didn't try real power cuts, changes of date, other users or containers.

### Bug: after `setup --overlap`, a renewal still waits for the jobs that began before it
Here `renew.sh` is any renewal command that works and brings a one-hour token.
```sh
tokenshare s setup sh renew.sh
echo '{"access_token":"a0","refresh_token":"r5","expires_in":1800}' | tokenshare s sign-in
tokenshare s get --for 20m --pid $$     # a0
tokenshare s setup --overlap sh renew.sh
tokenshare s get --for 40m --wait 5s    # (1)
tokenshare s get --for 1s --pid $$      # a0
tokenshare s status                     # (2)
```
**Right answer:** (1) renews and prints the new token, since README.md says that "`--overlap` lets a
renewal go ahead while jobs run", and makes no exception for jobs that are already running. That's just
when a seller would turn it on. And the first job's 20 minutes are over by (2), since a hold ends when
its process "asks again".

**What it did:** (1) never ran the renewal command, and exited with 75 after 5 s: "other scripts are
still using or renewing the token". (2) printed `held for 1194s`, so even asking again didn't end the
hold. Nothing is lost, but a job with no `--wait` is held up for as long as that hold lasts.

### For the owner to decide
I saw each of these, and they're in order of harm. README.md or NOTES.md names the gap in 1 to 8.
1. **A seller's own file can be deleted without a word.** `renewal-2026.log` and `renewal-20270109.log`,
   put in the folder, were removed by the next renewal, and `sign-out` removes such a file too. The
   sign-out ticket says that the seller's files "are left alone", and a dated log is a natural thing for
   a renewal command to keep there. A *folder* with such a name and a file in it makes every renewal
   exit with 74, and `sign-out` too, which then leaves the latest reply with its tokens.
2. **A damaged login has no safe way out.** With login.json cut short, `sign-in` and `sign-out` both
   exit with 74, `setup` doesn't mend it, and the live tokens stay in the latest reply. README.md doesn't
   say what to do. Deleting login.json works, but forgets the spent tokens: a sign-in with the first
   reply was then accepted, and its spent token was sent again. A copy of the folder resends one too.
3. **One error from the marketplace costs the login.** A 503 page as the reply gave 77. So did a reply
   with good tokens and a raw tab or a `NaN` in another field, which isn't strictly JSON.
4. **A reply with an unusable lifetime spends a renewal on every request.** With an `expires_in` of
   9223372036854775807 ("never") or 1799999999999 (a date in milliseconds), each `get` renews, discards
   the access token and says "try again", which can't help. Nor can `--lifetime`, by NOTES.md.
5. **A dead token can be handed out.** An hour-old reply for a ten-minute token, piped into `sign-in`,
   was given to a five-minute job with no warning. Under `--pace 5m`, a rejected token is given out again.
6. **A running job can lose its token.** With a 50-minute hold, any script's `rejected` let the next
   `get` renew at once. So did a `sign-out` and a `sign-in` with the same reply, and a second
   `get --pid $$`, as two workers of one script would make.
7. **A late complaint does cause a renewal if the marketplace issues the same access token again.**
8. **A stuck renewal stops jobs that the token covers.** Even under `--overlap --pace`, such a job exited
   with 75 when its `--wait` ran out during another's renewal, and with 77 while that was overdue, though
   README.md says that under `--overlap` it "always gets" the token. README.md's `renew.sh` puts no time
   limit on the request that renews. A helper that's suspended in mid-renewal holds up even `sign-out`.
9. **A renewal command that prints its tokens and then carries on holds up every command** until it ends
   or times out. With `sleep 12` after the reply and `--timeout 10s`, `status` took 9 s. NOTES.md can be
   read as ruling that out ("That doesn't hold up a reply with tokens").
10. **Variables that begin with `STET_` don't reach a job or the renewal command,** though NOTES.md says
    that the command gets the script's other variables.

### What README.md called proved
In a scratch copy I made five slips at once, and `stet prove` still passed with all 150 claims:
- A job with no `--wait` gives up at once, rather than waiting (against 3).
- A job that should give way to a waiting renewal is given the old token (against 4).
- Recording a hold throws away the renewal token, so that a sign-in is needed (against the heading of 5).
- A job of over five minutes waits for good, with no hold and no pace (against 10).
- "Try again" exits with 69 (against the sentence on that code).

The sentence "A new job is never chosen to put off a renewal that's recorded as waiting" also misled
about the program as it stands. When a new job tried a suspended waiter's renewal and got `not_sent`, it
took the old token for nine minutes, and the waiter then had to wait for that. NOTES.md allows this.
README.md now gives that exception, and lists the rest as only tested.
