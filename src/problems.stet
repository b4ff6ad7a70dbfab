// The ways that a command can fail. The codes are those of sysexits.h.
pub table Problem | exit_code: u8 | message: Str {
  not_a_reply     | 65            | "standard input has to be a JSON reply with a refresh_token"
  not_private     | 74            | "the folder has to be yours, and closed to others (chmod 700)"
  damaged         | 74            | "a file in the folder is damaged, or is from a newer version"
  not_set_up      | 78            | "the folder has no renewal command yet: run `setup`"
  cannot_start    | 78            | "the renewal command is missing or can't be run: mend it, or run `setup`"
  signed_out      | 77            | "sign in again: there's no renewal token"
}
