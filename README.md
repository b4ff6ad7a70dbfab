# tokenshare

A seller's stock, order and shipping scripts may share one marketplace login. That login has an *access
token*, which soon expires, and a *renewal token*, which gets the next pair but works only once. If two
scripts renew at the same time, they can all be locked out.

tokenshare keeps the login in a private folder on one Linux machine. A script says how long its *job*
will take, and gets an access token that lasts that long. When the token has too little time left,
tokenshare renews it once for everyone, by running a *renewal command* that you supply. There's no
daemon. Each run of tokenshare, which we call a *helper*, takes its turn at the folder and exits.

## Try it
Build it with `stet release -o out/tokenshare`, and put that folder on your PATH. Then run this in an
empty folder. It needs no marketplace.

```sh
# A stand-in renewal command. It reads a renewal token, and prints a reply with new tokens.
cat > renew.sh <<'END'
read -r token
echo "$token" >> spent
echo '{"access_token":"access-2","refresh_token":"renewal-2","expires_in":3600}'
END
tokenshare shop setup sh renew.sh

# Sign in, with an access token that lasts for ten minutes.
echo '{"access_token":"access-1","refresh_token":"renewal-1","expires_in":600}' |
  tokenshare shop sign-in

# That token covers a five-minute job, but a thirty-minute job needs a renewal.
tokenshare shop run --for 5m sh -c 'echo "stock uses $ACCESS_TOKEN"'
tokenshare shop run --for 30m sh -c 'echo "orders uses $ACCESS_TOKEN"'

# A late complaint about the old token causes no second renewal.
printf '%s\n' access-1 | tokenshare shop rejected
tokenshare shop get --for 5m
echo "spent: $(cat spent)"
```

It prints this:

```text
stock uses access-1
orders uses access-2
not current
access-2
spent: renewal-1
```

## Setting up for a marketplace
A real renewal command reads the renewal token as one line, sends it **once**, and prints the
marketplace's JSON reply. If it's certain that it sent nothing, it prints just `{"not_sent": true}`.

```sh
#!/bin/sh
not_sent() { echo '{"not_sent": true}'; exit 1; }
curl -q -sS --head --max-time 20 -o /dev/null "$1" || not_sent  # Is the marketplace there?
IFS= read -r token || not_sent
printf %s "$token" | curl -q -sS --netrc-optional \
  -d grant_type=refresh_token --data-urlencode refresh_token@- "$1"
case $? in 6 | 7) not_sent ;; esac  # curl couldn't find the host, or couldn't connect.
```

Save that as an executable `renew.sh`, and pass in the reply that you got when you signed in:

```sh
tokenshare ~/.shop setup ./renew.sh https://market.example/oauth/token
tokenshare ~/.shop sign-in < reply.json
```

A reply in a file is as old as that file, but **a piped or copied reply has to be fresh.**

The renewal command gets the working folder and PATH of `setup`. **Its other variables are those of
whichever script renews,** so don't rely on one that differs between your scripts, as `HOME` may.
Variables that begin with `STET_` reach neither the renewal command nor a job.

You can run `setup` again without losing the login. It replaces the whole setup, and these options go
before the renewal command:

| Option | What it does |
|-|-|
| `--timeout 2m` | It gives the renewal command this long, in place of a minute. |
| `--lifetime 30m` | It says how long a token lasts if its reply has no `expires_in`. |
| `--overlap` | It says that an old access token still works after a renewal, so renewals needn't wait for jobs. |
| `--pace 5m` | It sets the least time from the start of one renewal to the start of the next. |

## In scripts
```sh
tokenshare ~/.shop run --for 10m ./stock.sh          # The job finds the token in $ACCESS_TOKEN.
token=$(tokenshare ~/.shop get --for 10m --pid $$)   # Or a script asks for it.

# If the marketplace rejects the token, complain and ask again.
printf '%s\n' "$token" | tokenshare ~/.shop rejected || exit
token=$(tokenshare ~/.shop get --for 5m --pid $$)

tokenshare ~/.shop status                            # This describes the login.
```

Pass a token on with `printf`, since `echo` can alter one that has a backslash. `rejected` prints
`not current` if the token has already been replaced. Otherwise it prints `dropped`, and the next job
renews, unless the pace keeps the token as described below.

A job *holds* its token for the time that it declared, and a renewal waits for every hold. With `run` or
`--pid`, the hold ends sooner if the process exits or asks again. A job that has asked again should stop
using its old token, even if it was refused. `--wait 30s` limits the wait for other jobs and for the pace.

Under `--overlap` new jobs take no holds. But even a job that the token covers waits for a renewal that's
under way, and is refused while one is *overdue*, which means still running after its timeout.

| Exit code | Meaning |
|-|-|
| 2, 65 | The command line, or standard input, is wrong. |
| 69 | The marketplace's tokens are too short for this job. |
| 74, 78 | The folder can't be used, or the setup lacks a working renewal command or `--lifetime`. |
| 75 | Try again later. |
| 77 | Sign in again, or you signed out while the job waited. |

`run` exits as its job does, or with 126 or 127 if that can't be started.

### Pacing the renewals
A script that lacks a permission may complain about every token, and each renewal then cancels the one
that other jobs use. Under `--pace`, a job that needs a renewal too soon waits, and a complaint can't drop
an unexpired token until a *grace* has passed since the latest renewal began. The grace is the pace,
doubled for each token that has been dropped in a row, up to 16 times the pace. During it, `rejected`
prints `kept` and exits with 75, and the script should stop, since it would get the same token again.

So **a token that really is dead is still handed out during its grace,** unless you sign in afresh. And
**a pace that's longer than the tokens last leaves gaps,** in which no job gets one.

## Signing out
`tokenshare ~/.shop sign-out` forgets the login, removes the output of renewals and prints `signed out`.
If it stops before that, run it again. It keeps the setup, the record of spent tokens and the pace.
Running jobs carry on, and waiting ones exit with 77, however soon you sign in again. **The marketplace
isn't told, so the tokens may still work there.**

Your own files in the folder are left alone, except that **a file named like `renewal-123.reply` is taken
for tokenshare's, and so is a `renewal-123.log` beside it.** A renewal or a sign-out removes both.

## When something goes wrong
**If a helper dies in mid-renewal,** the renewal command carries on, and its output still reaches the
folder, as `renewal-*.reply` and `renewal-*.log`. Two *copiers* carry it there. They show in `ps` as
`/proc/self/exe --be-copier`, and killing one can lose the reply. The next helper acts on what it finds:

| Evidence | What happens |
|-|-|
| There's a reply with tokens, however late. | It's adopted. |
| The renewal token is shown to be unsent. | It's tried again. |
| The renewal command is still running. | The job waits, and exits with 77 once that's overdue. |
| There's anything else, such as an error or no reply. | You're asked to sign in. |

**If a helper is suspended during its turn,** as by Ctrl-Z, it holds up all the others. Find it in state T
with `ps -C tokenshare -o pid,stat,args`, and resume it or kill it.

**If login.json is damaged,** remove it and sign in afresh at the marketplace. That forgets the spent
tokens and the pace, so **don't sign in with an old reply,** whose renewal token could be sent again.

**If you upgrade,** upgrade every copy that shares the folder. An existing folder works on, but an older
build may then refuse it with 74.

## What's proved
`stet prove` proves these for every input. "Saved" means that the system reported the write as done.
Times are by the folder's own clock, which never runs backward while a helper has the folder.

- **A renewal token is sent once.** The renewal command only gets a token that wasn't on record as spent,
  and only after it has been saved as spent. A login that can't be read is never taken for a new one.
  A token only comes off that record if it's shown to be unsent. That means that saving the record
  failed, that the helper got the whole token back unread, or that the renewal command printed `not_sent`
  and is over. It's over once nothing is found to have its output open, and it has either ended or, if it
  can't be looked up, passed its timeout.
- **An old complaint does nothing.** A complaint about any token but the current one changes nothing in
  the login, and `rejected` never starts the renewal command.
- **A token covers its job.** A job only gets a token whose recorded lifetime covers `--for`, as of the
  helper's last look at the clock. That lifetime is the one that was read from the reply, or the setup's
  if none was. It counts from before the renewal token was sent. For a sign-in, it counts from before the
  input was read, or from the file's date if that's earlier.
- **A job isn't refused without cause.** Once the login has been read, a job that the token covers is
  only refused if `--wait` runs out, you've signed out since it began, a renewal is overdue or a file
  operation fails. It's only called too long if it's at least as long as the token's whole lifetime.
- **A job keeps its token.** Without `--overlap`, its hold is saved before it gets the token. No other
  job renews over that hold or drops it until its time is up, its process asks again or is shown to have
  ended, or a newer reply is adopted. A failed lookup doesn't show that. A complaint that drops the
  token, a new sign-in and a sign-out do end every hold.
- **A job that asks again gives up its hold** in its turn at the folder, unless a file operation fails.
- **A renewal's evidence is used before you're asked to sign in.** A reply with a renewal token, or with
  an access token and a lifetime, is adopted and saved. Short of a sign-out, you're only asked if the
  login has no renewal token, or if a renewal has ended or is overdue with nothing to adopt and no sign
  that it was unsent.
- **Renewals keep to the pace.** Each one's start is saved before its token is sent, and is at least the
  pace after the one before, unless that one was shown to be unsent. A complaint drops the current token
  unless that's unexpired and within its grace, so it never drops an unexpired one while the pace forbids
  a renewal. Without a pace, it always drops it.
- **A sign-out lasts until the next sign-in.** Before it prints `signed out`, it has saved a login with
  no token, and has removed each file that it takes for a renewal's reply or a draft of the login, with
  the reply's log. Only a sign-in brings a token back, and a job that began before that print gets no
  further turn once the sign-out has been saved. No helper removes a subfolder, or a log with no reply.
- **The folder is private.** Its login and setup are only read once it has been seen to be yours and
  closed to others. A new folder is private, and new files are saved with mode 600.

Who waits is only partly proved. The function that decides makes a job wait only for a hold or the pace,
and lets no new job put off a renewal that's waiting. That helpers do as it decides is only tested.

Two rules are checked on every run: a token is one line of printable ASCII, and a login is refused as
damaged if its next renewal token is on record as spent.

## What's only tested
`stet test --scripts` runs the program against a simulated marketplace, with kills, power cuts and a
failing disk, and with real processes. Other containers, reused pids, other users and a sleeping machine
are only simulated. Only those tests show that:

- A job waits as long as it should, notices a sign-in, a sign-out or a new setup, and gets a token in the
  end. A hold ends with its process, and a good renewal token isn't lost between renewals.
- The lock keeps other helpers out, a save survives a crash and is read back, an older folder works on,
  and a helper keeps to its folder if that's moved.
- The command line, the replies, the clocks and the state of a process are read correctly, and a spent
  token is recognized by its fingerprint.
- All of a renewal command's output reaches the folder in order, and later output doesn't wipe a reply.
- A helper tells its own files from yours by their names. A sign-out leaves no token in them, and is
  finished by a second run if it's killed.
- The exit codes, messages and `status` are right, a job gets its variable, and no token is in a message
  or an argument.

## What has to be trusted
These are neither proved nor tested:

- Your renewal command sends a token once, and tells the truth.
- Nobody restores the folder from a backup, or uses a copy of the login elsewhere.
- No other user writes in the folders above the login's.
- A removed file is gone, though its bytes may stay in the disk's free space, and NFS keeps it under
  another name while it's open.
- The date isn't set back across a reboot.
- Containers that share the folder agree on the time since boot. They also differ in the start time of
  process 1, and don't both hide it.

NOTES.md has the finer rules. To change the program, begin at src/main.stet. Each file's first
comment says what it's for.
