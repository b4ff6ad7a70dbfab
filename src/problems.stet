// The ways that a command can fail. The codes are those of sysexits.h, but for 2, which is a
// mistake in the command line.
pub table Problem | exit_code: u8 | message: Str {
  no_such_process | 2             | "--pid doesn't name a running process"
  not_a_reply     | 65            | "standard input has to be a JSON reply with a refresh_token"
  not_a_token     | 65            | "standard input has to be the rejected token, on one line"
  already_spent   | 65            | "that renewal token may have been spent: sign in afresh"
  job_too_long    | 69            | "the marketplace's tokens don't last as long as this job"
  not_private     | 74            | "the folder has to be yours, and closed to others (chmod 700)"
  damaged         | 74            | "a file in the folder is damaged, or is from a newer version"
  busy            | 75            | "try again: other scripts are still using or renewing the token"
  moved           | 75            | "try again: the folder was moved or replaced while it was in use"
  no_access_token | 75            | "try again: the renewal's reply had no usable access_token and expires_in"
  slow_renewal    | 75            | "try again: the renewal took so long that its token no longer covers this job"
  not_sent        | 75            | "try again: the renewal command didn't reach the marketplace (see renewal-*.log)"
  renewal_overdue | 77            | "sign in again, unless the renewal command answers: it's past its timeout"
  renewal_lost    | 77            | "sign in again: a renewal left no usable reply (see renewal-*)"
  login_ended     | 77            | "there was a sign-out while this job waited, so the login may be another account's"
  not_set_up      | 78            | "the folder has no renewal command yet: run `setup`"
  cannot_start    | 78            | "the renewal command is missing or can't be run: mend it, or run `setup`"
  no_lifetime     | 78            | "the renewal's reply had no expires_in: run `setup` with --lifetime"
  signed_out      | 77            | "sign in again: there's no renewal token"
}
