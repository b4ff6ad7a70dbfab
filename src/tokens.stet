// Tokens, and the replies that bring them.
import codec
import json
import sha256

// OAuth allows only printable ASCII in a token, so one always fits on a line or in a variable.
pub type Token = Text where is_token(it)

fn is_token(text: Str) -> Bool {
  not text.is_empty() and text.bytes.all(byte => byte is ' '..='~')
}

// Stands for a token that's no longer kept. A collision could only have a fresh token refused.
pub fn fingerprint(token: Token) -> Text { codec.hex(sha256.sha256(token)[..16]) }

pub data Grant { token: Token, lifetime: Duration }

// Either part may be missing. A renewal token is too precious to drop because of a flaw in the
// rest of its reply.
pub data Tokens { access: Grant?, renewal: Token? }

pub type Reply =
  | tokens(Tokens)
  | not_sent  // The renewal command says that the marketplace never got the renewal token.
  | unclear   // It's empty, cut short, an error or anything else.

// Reads an OAuth token reply (RFC 6749, section 5.1), or `{"not_sent": true}`.
pub fn parse_reply(bytes: [u8]) -> Reply {
  // Text around `not_sent` may be a sign that the token was sent after all.
  claim if result is :not_sent { json.parse(bytes) returned _ }

  if read_tokens(bytes) is some(tokens) { return :tokens(tokens) }
  if says_not_sent(bytes) { :not_sent } else { :unclear }
}

// A reply can't be asked for again, so it may have text around it, and other fields may be repeated
// or in another encoding.
fn read_tokens(bytes: [u8]) -> Tokens? {
  lenient = json.Options { allow_duplicates: true, keep_deeper_raw: true }
  text = (try outermost_braces(bytes)).utf8_lossy()
  document = json.parse_with(text, lenient) catch _ { return none }
  reply = document.root()
  tokens = Tokens { access: read_grant(reply), renewal: read_token(reply.at("refresh_token")) }
  if tokens.access is none and tokens.renewal is none { none } else { tokens }
}

// Returns the part from the first `{` to the last `}`.
fn outermost_braces(bytes: [u8]) -> [u8]? {
  rest = bytes[(try bytes.find('{'))..]
  rest[..(try rest.find_last('}')) + 1]
}

// This has a token sent again, so it's read strictly.
fn says_not_sent(bytes: [u8]) -> Bool {
  document = json.parse(bytes) catch _ { return false }
  reply = document.root()

  // Even a malformed token shows that the marketplace answered.
  was_answered = reply.at("access_token").has_value() or reply.at("refresh_token").has_value()
  reply.at("not_sent").as_bool() == true and not was_answered
}

fn read_grant(reply: json.Node) -> Grant? {
  Grant {
    token: try read_token(reply.at("access_token")),
    lifetime: try read_lifetime(reply.at("expires_in")),
  }
}

fn read_token(field: json.Node) -> Token? { Token.of(try field.as_text()) }

// Some marketplaces put the number of seconds in quotes.
fn read_lifetime(field: json.Node) -> Duration? {
  seconds = try (field.as_float() else field.as_text()?.to_float())
  lifetime = try Duration.from_float_seconds(seconds)
  if lifetime > 0s { lifetime } else { none }
}
