# Reviews

## 2027-01-09, at a753bdd
One small bug. Nothing that I tried got a spent renewal token sent again, a renewal out of an old
complaint, or a token that was recorded as too short for its job, outside the gaps listed below.

### What I tried
All of it with the built program and real processes.
- About 100 kills of a renewing `get`, one at each call that opens, writes, syncs, renames, removes or
  locks, each followed by another `get` and by a killed and repeated `sign-out`. No token was sent
  twice, no sign-in was needed and no token was left in the folder.
- Replies with odd escapes, numbers and nesting, errors, and lifetimes from 0.5 to 1e300. Sign-in files
  dated from 1901 to 2400. Paces from 1us to 11,000 years. Slow, overdue and lingering renewal commands.
- Jobs that are zombies, have lost their main thread or have odd names. What a job inherits: signals,
  limits, open files, and arguments and variables that aren't UTF-8. Closed and full output.
- A login that's cut short or a link, a folder reached by a link, a deleted working folder, strange
  files in the folder, a new setup during a job, and `get` piped into `rejected`.
- Up to 300 waiting scripts, and 50,000 spent tokens. They always shared one renewal. With 20 waiting,
  other commands answered at once, and with 300 they took up to 9 s.

I didn't try real power cuts, changes of date, other users or containers.

### Bug: after `setup --overlap`, a renewal still waits for the jobs that began before it
Here `renew.sh` is any renewal command that works and brings a one-hour token.
```sh
tokenshare s setup sh renew.sh
echo '{"access_token":"a0","refresh_token":"r5","expires_in":1800}' | tokenshare s sign-in
tokenshare s get --for 20m --pid $$     # a0
tokenshare s setup --overlap sh renew.sh
tokenshare s get --for 40m --wait 5s    # (1)
tokenshare s get --for 1s --pid $$      # a0
tokenshare s status                     # (2)
```
**Right answer:** (1) renews and prints the new token, since README.md says that "`--overlap` lets a
renewal go ahead while jobs run", and makes no exception for jobs that are already running. That's just
when a seller would turn it on. And the first job's 20 minutes are over by (2), since a hold ends when
its process "asks again".

**What it did:** (1) never ran the renewal command, and exited with 75 after 5 s: "other scripts are
still using or renewing the token". (2) printed `held for 1194s`, so even asking again didn't end the
hold. Nothing is lost, but a job with no `--wait` is held up for as long as that hold lasts.

### For the owner to decide
I saw each of these, and they're in order of harm. README.md or NOTES.md names the gap in 1 to 8.
1. **A seller's own file can be deleted without a word.** `renewal-2026.log` and `renewal-20270109.log`,
   put in the folder, were removed by the next renewal, and `sign-out` removes such a file too. The
   sign-out ticket says that the seller's files "are left alone", and a dated log is a natural thing for
   a renewal command to keep there. A *folder* with such a name and a file in it makes every renewal
   exit with 74, and `sign-out` too, which then leaves the latest reply with its tokens.
2. **A damaged login has no safe way out.** With login.json cut short, `sign-in` and `sign-out` both
   exit with 74, `setup` doesn't mend it, and the live tokens stay in the latest reply. README.md doesn't
   say what to do. Deleting login.json works, but forgets the spent tokens: a sign-in with the first
   reply was then accepted, and its spent token was sent again. A copy of the folder resends one too.
3. **One error from the marketplace costs the login.** A 503 page as the reply gave 77. So did a reply
   with good tokens and a raw tab or a `NaN` in another field, which isn't strictly JSON.
4. **A reply with an unusable lifetime spends a renewal on every request.** With an `expires_in` of
   9223372036854775807 ("never") or 1799999999999 (a date in milliseconds), each `get` renews, discards
   the access token and says "try again", which can't help. Nor can `--lifetime`, by NOTES.md.
5. **A dead token can be handed out.** An hour-old reply for a ten-minute token, piped into `sign-in`,
   was given to a five-minute job with no warning. Under `--pace 5m`, a rejected token is given out again.
6. **A running job can lose its token.** With a 50-minute hold, any script's `rejected` let the next
   `get` renew at once. So did a `sign-out` and a `sign-in` with the same reply, and a second
   `get --pid $$`, as two workers of one script would make.
7. **A late complaint does cause a renewal if the marketplace issues the same access token again.**
8. **A stuck renewal stops jobs that the token covers.** Even under `--overlap --pace`, such a job exited
   with 75 when its `--wait` ran out during another's renewal, and with 77 while that was overdue, though
   README.md says that under `--overlap` it "always gets" the token. README.md's `renew.sh` puts no time
   limit on the request that renews. A helper that's suspended in mid-renewal holds up even `sign-out`.
9. **A renewal command that prints its tokens and then carries on holds up every command** until it ends
   or times out. With `sleep 12` after the reply and `--timeout 10s`, `status` took 9 s. NOTES.md can be
   read as ruling that out ("That doesn't hold up a reply with tokens").
10. **Variables that begin with `STET_` don't reach a job or the renewal command,** though NOTES.md says
    that the command gets the script's other variables.

### What README.md called proved
In a scratch copy I made five slips at once, and `stet prove` still passed with all 150 claims:
- A job with no `--wait` gives up at once, rather than waiting (against 3).
- A job that should give way to a waiting renewal is given the old token (against 4).
- Recording a hold throws away the renewal token, so that a sign-in is needed (against the heading of 5).
- A job of over five minutes waits for good, with no hold and no pace (against 10).
- "Try again" exits with 69 (against the sentence on that code).

The sentence "A new job is never chosen to put off a renewal that's recorded as waiting" also misled
about the program as it stands. When a new job tried a suspended waiter's renewal and got `not_sent`, it
took the old token for nine minutes, and the waiter then had to wait for that. NOTES.md allows this.
README.md now gives that exception, and lists the rest as only tested.

## 2027-01-09, second review, at 06bb1fb
Three bugs: one loses the login, one is a rare race, and one is small. No spent renewal token was sent
again, and no old complaint caused a renewal.

### What I tried
All of it with the built program, where the first review didn't look.
- A failure at each of 287 system calls of a renewing `get`, and limits of 3 to 16 open files. The next
  `get` always worked, and the token was sent just once.
- Ten scripts at once for 150 s under a pace, with random signals, complaints, setups, sign-outs and
  sign-ins. Among 2,454 jobs and 87 renewals, no token was sent twice, no renewal came early or under a
  job, and no job that began while signed out got a token.
- Changes of date, as the program alone saw them. Lifetimes and jobs of thousands of years.
- README.md's `renew.sh` with real curl and a local server. Other ways for a command to read its token
  and print its reply, errors that look like replies, a 500 MB reply and a 75 s renewal.
- One login's folder inside another's, one `run` piped into another, a renewal command that calls
  tokenshare, setups that aren't UTF-8, a working folder that's replaced, and jobs that `exec`.

I didn't try real power cuts, other users or containers. I imitated a reboot by editing login.json.

### Bug 1: a line printed to `/dev/stdout` after the reply wipes it, and the login is lost
```sh
cat > renew.sh <<'END'
read -r token
echo '{"access_token":"a1","refresh_token":"r1","expires_in":3600}'
echo renewed > /dev/stdout
END
tokenshare s setup sh renew.sh
echo '{"refresh_token":"r0"}' | tokenshare s sign-in
tokenshare s get --for 1m
```
**Right answer:** `a1`. README.md allows other lines after the reply if they have no `}`, says that a
reply with tokens is adopted, and doesn't warn against `/dev/stdout`. The same command prints both lines
into a pipe, and `sign-in` accepts them, so trying it by hand shows nothing wrong.

**What it did:** it exited with 77, "a renewal left no usable reply". The reply file had only `renewed`,
so `r0` was spent and `r1` was nowhere in the folder. A last step that prints nothing, such as
`rm -f x 2>/dev/stdout`, loses the login too. Without the redirection, `get` prints `a1`.

### Bug 2: a running job can lose its token if it calls `exec` from a second thread
It's a narrow race, so this job, `job.c`, restarts itself over and over:
```c
#include <pthread.h>
#include <unistd.h>
void *again(void *v) { execv(*(char **)v, v); return 0; }
int main(int c, char **v) { pthread_t t; pthread_create(&t, 0, again, v); pause(); }
```
Here and in bug 3, `s` is set up with a working command, and signed in with a 30-minute token, `a0`.
```sh
cc -pthread -o job job.c
tokenshare s run --for 20m ./job &
sleep 1
until tokenshare s get --for 40m --wait 0s; do :; done
kill $!
```
**Right answer:** 75 for twenty minutes, by rule 4 of NOTES.md. The job keeps its pid and never ends.

**What it did:** in three runs of three, it renewed within seconds, after 343 to 1,000 requests, while
the job still ran. Few real jobs would meet this: 36,000 requests beside a Python job that does the same
never did, nor did 26,000 beside jobs that `exec` from their main thread. I also saw a renewal under a
plain `sleep` job when I made the reads of its files in /proc fail with ENOMEM.

### Bug 3: a job that asks again and is refused can keep its hold
```sh
tokenshare s get --for 20m --pid $$              # a0
flock s sleep 1 & sleep 0.2                      # Stands for any other command's turn at the folder.
tokenshare s get --for 40m --pid $$ --wait 0s    # 75, "try again"
wait
tokenshare s get --for 40m --wait 5s
```
**Right answer:** the last line renews. README.md says that "a job that asks again gives up its hold, even
if it's then told to try again", and tells that job to stop using the token.

**What it did:** it exited with 75 after 5 s, and `status` printed `held for 1193s`. The hold also stays,
with no second command involved, if the job asks again and gets 69 (`--for 2h`, after a renewal brought a
one-hour token) or 78 (the renewal command is missing). Nothing is lost, but others wait for a token that
nobody is using. Unlike the first review's bug, this needs no `--overlap`.

### For the owner to decide
I saw each of these. They're in order of harm, and NOTES.md or README.md names the gap in 1 to 6.
1. **On a change of account, a waiting job runs with the new account's token.** After
   `sign-out && sign-in < other.json`, a job that had been waiting under the old login did so in 20 tries
   of 20. The ticket gives changing accounts as a reason to sign out, and says that such a job exits with
   77. A stock script could write to the wrong shop.
2. **One script's variables can cost everyone the login.** README.md's `renew.sh` finds the client's
   password through `$HOME`. A script with another `HOME` renewed without it, got a 401, and a sign-in
   was needed.
3. **A date that's wrong and then put right ends every hold and the pace.** It was two hours slow for one
   `get`. Afterwards a fresh token counted as expired, and was renewed under a 50-minute job and inside a
   30-minute pace. Such jumps add up for good: after 320 from 1970, as on a machine with no clock battery,
   every `get` exited with 69, even after a sign-out and a new sign-in.
4. **A job that's nearly as long as a token spends a renewal on every try.** With one-hour tokens and a
   2 s renewal, each `get --for 3599s` renewed and said "try again", which can't help.
5. **One short token gets jobs refused as if for good.** After a single reply with four minutes, a
   five-minute job got 69 rather than 75, though the next reply would have had an hour.
6. **Holds don't follow a reboot or a new setup.** A dead job's hold from an earlier boot still held up a
   renewal. And after a setup that dropped `--overlap`, the token was renewed under a job from before.
7. **An error that has a `refresh_token` field is taken for a reply.** With
   `{"error":"invalid_grant","refresh_token":"r0"}`, an access token with 30 minutes left was thrown away,
   though a plain error leaves it for the jobs that it covers. With `"refresh_token":"This token is
   invalid."`, `status` also said `renewal: ready`, and that sentence was then sent as the token.
8. **In a pipeline of two `run`s, the second can wait for the first,** if only the second needs a renewal.
   Once the pipe was full, both stood still until the first's time was up, and it then went on with the
   replaced token.
9. **README.md's `echo "$token" | … rejected` garbles a token with a backslash** under dash, so the
   complaint exited with 65. `printf '%s\n'` worked.
10. **A script with no `#!` line isn't run,** though a shell would run it. `run` exits with 126, and
    `setup` accepts one as the renewal command, after which each renewal exits with 78.
