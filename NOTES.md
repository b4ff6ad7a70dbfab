# Notes

## Open questions
- **Does a renewal cancel the access token that it replaces?** The spec doesn't say. We assume that it
  does, so a renewal waits for the jobs that hold the token.
- **What does the supplied command look like?** The spec doesn't say. It reads the renewal token on
  standard input, and prints an OAuth token reply. Its exit code is ignored, since that isn't saved if
  the helper has died.

## Rules that must always hold
1. A renewal token that may have been spent is never sent again, whatever is killed or loses power.
2. A complaint about a token that has been replaced never causes another renewal.
3. A script only gets a token whose recorded lifetime covers the job that it declared.
4. A token isn't renewed from under a job that's still within the time that it declared.
5. Nobody is asked to sign in again while the saved evidence has a reply to adopt, or shows that the
   renewal token was never sent.
6. Other users of the machine can't read the tokens.
