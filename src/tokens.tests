const whole = `{"access_token":"a","token_type":"Bearer","expires_in":3600,"refresh_token":"r"}`

test "a whole reply has both tokens" {
  expect parse_reply("{whole}\n")
    == :tokens(Tokens { access: Grant { token: "a", lifetime: 1h }, renewal: "r" })
}

test "a reply that was cut short is unclear" {
  expect parse_reply(whole[..each(0..whole.size)]) == :unclear
}

test "the lifetime may be quoted or have a fraction" {
  seconds = each("90", "90.0", `"90"`)
  expect parse_reply("\{\"access_token\":\"a\",\"expires_in\":{seconds}}")
    == :tokens(Tokens { access: Grant { token: "a", lifetime: 90s }, renewal: none })
}

test "the renewal token is kept when the lifetime is unusable" {
  seconds = each("0", "-5", "1e300", `"soon"`, `"NaN"`, `"inf"`)
  expect parse_reply(whole.replace("3600", seconds))
    == :tokens(Tokens { access: none, renewal: "r" })
}

test "a lifetime that's absent or null is left for the setup to give" {
  expect parse_reply(whole.replace(`"expires_in":3600,`, each("", `"expires_in":null,`)))
    == :tokens(Tokens { access: Grant { token: "a", lifetime: none }, renewal: "r" })
}

test "a token is one line of printable ASCII" {
  token = each(`""`, `"a\nb"`, `"a\u0000"`, `"é"`, "7")
  expect parse_reply(whole.replace(`"a"`, token)) == :tokens(Tokens { access: none, renewal: "r" })
}

test "only a plain statement shows that nothing was sent" {
  expect parse_reply(`{"not_sent":true,"why":"no network"}`) == :not_sent
  expect parse_reply(`{"not_sent":true,"refresh_token":"r"}`) is :tokens(_)
  expect parse_reply(`{"not_sent":true,"access_token":"a"}`).assuming(none) == :unclear
  expect parse_reply(
    each(
      `{"not_sent":false}`,
      `{"not_sent":"true"}`,
      `{"not_sent":true,"refresh_token":""}`,
      `{"not_sent":false,"not_sent":true}`,
      `{"not_sent":true,"access_token":"a","access_token":null}`,
      `{"not_sent":true}{"error":"timeout"}`,
      `{"error":"invalid_grant"}`,
      "[]",
      "<html>",
    )
  ) == :unclear
}

// A field that isn't one of ours. Its text is any bytes that can stand between quotes.
data Extra { place: Place, name: ExtraName, text: List<u8> }
type Place = Int where 0 <= it <= 3
type ExtraName = scope | seller

test "no other field, however it's encoded or repeated, changes the tokens" (extras: List<Extra>) {
  var fields = [`"access_token":"a"`, `"expires_in":3600`, `"refresh_token":"r"`].map(
    field => copy field.bytes
  )
  for extra in extras {
    text = extra.text.filter(byte => byte >= ' ' and byte is not '"' | '\\')
    fields.insert(extra.place, concat(["\"{extra.name.name}\":\"", text, "\""]))
  }

  expect parse_reply(concat(["\{", fields.join(","), "}"]))
    == :tokens(Tokens { access: Grant { token: "a", lifetime: 1h }, renewal: "r" })
}

test "a token that isn't UTF-8 is never taken for another" {
  byte = u8(each(0x80..=0xff))
  expect parse_reply(concat([`{"refresh_token":"r`, [byte], `"}`])) == :unclear
}

// Any bytes that may be printed around a reply, but for a brace that would extend it.
data Noise { before: List<u8>, after: List<u8> }

fn Noise.around(self, reply: Str) -> List<u8> {
  concat([@before.filter(byte => byte != '{'), reply, @after.filter(byte => byte != '}')])
}

const nested = `{"access_token":"a","shop":{"motto":"}{"},"expires_in":3600,"refresh_token":"r"}`

test "nothing that's printed around a reply changes its tokens" (noise: Noise) {
  expect parse_reply(noise.around(each(whole, nested))) == parse_reply(whole)
}

test "two objects, or a part of one, give nothing whatever is around them" (noise: Noise) {
  other = each(whole, `{"not_sent":true}`, "\{}")
  for reply in ["{whole}\n{other}", "{other}\n{whole}"] {
    expect parse_reply(noise.around(reply)) == :unclear
  }

  for size in 0..nested.size { expect parse_reply(noise.around(nested[..size])) == :unclear }
}

test "not_sent only counts with no text around it" (noise: Noise) {
  statement = `{"not_sent":true}`
  output = noise.around(statement)
  byte_order_mark: [u8; 3] = [0xef, 0xbb, 0xbf]
  text = output.strip_prefix(byte_order_mark) else output[..]
  is_alone = text.trim_chars(ascii_set(" \t\r\n")) == statement.bytes
  expect parse_reply(output) == if is_alone { :not_sent } else { :unclear }
}
