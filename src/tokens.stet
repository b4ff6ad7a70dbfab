// Tokens, and the replies that bring them.
import codec
import json
import sha256

// OAuth allows only printable ASCII in a token, so one always fits on a line or in a variable.
pub type Token = Text where is_token(it)

fn is_token(text: Str) -> Bool {
  not text.is_empty() and text.bytes.all(byte => byte is ' '..='~')
}

// Stands for a token that's no longer kept. A collision could only have a fresh token refused.
pub fn fingerprint(token: Token) -> Text { codec.hex(sha256.sha256(token)[..16]) }

// The lifetime is none if the reply leaves it out, as OAuth allows.
pub data Grant { token: Token, lifetime: Duration? }

// Either part may be missing. A renewal token is too precious to drop because of a flaw in the
// rest of its reply.
pub data Tokens { access: Grant?, renewal: Token? }

pub fn Tokens.lacks_lifetime(self) -> Bool { @access is some(grant) and grant.lifetime is none }

// Returns the tokens as if their reply had given this lifetime, unless it gave its own.
pub fn Tokens.assuming(self, lifetime: Duration?) -> Tokens {
  claim result.renewal == @renewal and result.access?.token == @access?.token
  claim if @lacks_lifetime() { result.access?.lifetime == lifetime } else { result == self }

  grant = @access else return self
  Tokens { ..self, access: Grant { ..grant, lifetime: grant.lifetime else lifetime } }
}

pub type Reply =
  | tokens(Tokens)
  | not_sent  // The renewal command says that the marketplace never got the renewal token.
  | unclear   // It's empty, cut short, an error or anything else.

// An access token with no lifetime can't be handed out, so by itself it's nothing to adopt.
pub fn Reply.assuming(self, lifetime: Duration?) -> Reply {
  claim (result is :not_sent) == (self is :not_sent)
  claim if result is :tokens(tokens) {
    self is :tokens(given) and tokens == given.assuming(lifetime)
  }

  claim if self is :tokens(given) and result is :unclear {
    given.renewal is none and given.lacks_lifetime() and lifetime is none
  }

  :tokens(given) = self else return self
  tokens = given.assuming(lifetime)
  if tokens.renewal is none and tokens.lacks_lifetime() { :unclear } else { :tokens(tokens) }
}

// Reads an OAuth token reply (RFC 6749, section 5.1), or `{"not_sent": true}`.
pub fn parse_reply(bytes: [u8]) -> Reply {
  // Text around `not_sent` may be a sign that the token was sent after all.
  claim if result is :not_sent { json.parse(bytes) returned _ }

  if read_tokens(bytes) is some(tokens) { return :tokens(tokens) }
  if says_not_sent(bytes) { :not_sent } else { :unclear }
}

// A reply can't be asked for again, so it may have text around it, and other fields may be repeated
// or in another encoding.
fn read_tokens(bytes: [u8]) -> Tokens? {
  lenient = json.Options { allow_duplicates: true, keep_deeper_raw: true }
  text = (try outermost_braces(bytes)).utf8_lossy()
  document = json.parse_with(text, lenient) catch _ { return none }
  reply = document.root()
  tokens = Tokens { access: read_grant(reply), renewal: read_token(reply.at("refresh_token")) }
  if tokens.access is none and tokens.renewal is none { none } else { tokens }
}

// Returns the part from the first `{` to the last `}`.
fn outermost_braces(bytes: [u8]) -> [u8]? {
  rest = bytes[(try bytes.find('{'))..]
  rest[..(try rest.find_last('}')) + 1]
}

// This has a token sent again, so it's read strictly.
fn says_not_sent(bytes: [u8]) -> Bool {
  document = json.parse(bytes) catch _ { return false }
  reply = document.root()

  // Even a malformed token shows that the marketplace answered.
  was_answered = reply.at("access_token").has_value() or reply.at("refresh_token").has_value()
  reply.at("not_sent").as_bool() == true and not was_answered
}

fn read_grant(reply: json.Node) -> Grant? {
  token = try read_token(reply.at("access_token"))
  expires_in = reply.at("expires_in")
  if not expires_in.has_value() { return Grant { token, lifetime: none } }
  Grant { token, lifetime: try read_lifetime(expires_in) }
}

fn read_token(field: json.Node) -> Token? { Token.of(try field.as_text()) }

// Some marketplaces put the number of seconds in quotes.
fn read_lifetime(field: json.Node) -> Duration? {
  seconds = try (field.as_float() else field.as_text()?.to_float())
  lifetime = try Duration.from_float_seconds(seconds)
  if lifetime > 0s { lifetime } else { none }
}
