// The shared login, and the rules for handing out its token. Nothing here does any I/O.
import json { Json }
import ./tokens { Token, Tokens }

pub data Access { token: Token, issued_at: Moment, expires_at: Moment }

pub type Login { pub readonly access: Access? = none, pub readonly renewal: Token? = none }
pub Login is Json { is_saved = true }

pub fn Login.new() -> Login { Login {} }

pub fn Login.sign_in(edit self, tokens: Tokens, now: Moment) {
  @access = tokens.access.map(grant => Access {
    token: grant.token,
    issued_at: now,
    expires_at: now + grant.lifetime,
  })

  @renewal = tokens.renewal
}

// Returns the access token, if it lasts for a job of this length that starts now.
pub fn Login.token_for(self, length: Duration, now: Moment) -> Token? {
  access = try @access
  if length <= access.expires_at - now { access.token } else { none }
}
