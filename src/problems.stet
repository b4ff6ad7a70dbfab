// The ways that a helper can refuse to do what it's asked.
import ./pacing { whole_seconds }

pub type Problem =
  | no_such_process
  | not_a_reply
  | not_a_token
  | already_spent
  | job_too_long
  | not_private
  | damaged
  | busy
  | too_soon_to_renew(time_left: Duration)
  | too_soon_to_drop(time_left: Duration)
  | moved
  | no_access_token
  | slow_renewal
  | not_sent
  | renewal_overdue
  | renewal_lost
  | no_renewal_token      // Nobody has signed in, the seller has signed out, or a reply had none.
  | signed_out_meanwhile  // There was a sign-out while the job waited, and then a sign-in.
  | not_set_up
  | cannot_start
  | no_lifetime

pub fn Problem.exit_code(self) -> u8 { code_and_message(self).0 }
pub fn Problem.message(self) -> Text { code_and_message(self).1 }

// The codes are those of sysexits.h, but for 2, which is a mistake in the command line.
table code_and_message(problem: Problem) -> (u8, Text) {
  :no_such_process         => (2, "--pid doesn't name a running process")
  :not_a_reply             => (65, "standard input has to be a JSON reply with a refresh_token")
  :not_a_token             => (65, "standard input has to be the rejected token, on one line")
  :already_spent           => (65, "that renewal token may have been spent: sign in afresh")
  :job_too_long            => (69, "the marketplace's tokens don't last as long as this job")
  :not_private             => (74, "the folder has to be yours, and closed to others (chmod 700)")
  :damaged                 => (74, "a file in the folder is damaged, or is from a newer version")
  :busy                    => (75, "try again: other scripts are still using or renewing the token")
  :too_soon_to_renew(left) => (75, "try again: --pace allows the next renewal in {whole_seconds(left)}s")
  :too_soon_to_drop(left)  => (75, "--pace keeps this token: a complaint would drop it in {whole_seconds(left)}s")
  :moved                   => (75, "try again: the folder was moved or replaced while it was in use")
  :no_access_token         => (75, "try again: the renewal's reply had no usable access_token and expires_in")
  :slow_renewal            => (75, "try again: the renewal took so long that its token no longer covers this job")
  :not_sent                => (75, "try again: the renewal command didn't reach the marketplace (see renewal-*.log)")
  :renewal_overdue         => (77, "sign in again, unless the renewal command answers: it's past its timeout")
  :renewal_lost            => (77, "sign in again: a renewal left no usable reply (see renewal-*)")
  :no_renewal_token        => (77, "sign in again: there's no renewal token")
  :signed_out_meanwhile    => (77, "there was a sign-out while this job waited, so the login may be another account's")
  :not_set_up              => (78, "the folder has no renewal command yet: run `setup`")
  :cannot_start            => (78, "the renewal command is missing or can't be run: mend it, or run `setup`")
  :no_lifetime             => (78, "the renewal's reply had no expires_in: run `setup` with --lifetime")
}
