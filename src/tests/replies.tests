// What's made of a renewal's reply, and of the lifetime that it gives or leaves out.
import server/scenarios { read_file, run_command, wait, write_file }
import /src/main { signed_in }
import /src/market { FakeMarket, Market, reply }
import ./helpers {
  expect_lifetime, gives, gives_and_warns, kill_during_renewal, refuses, saved_attempt, set_up_with,
  sign_in_with, without_lifetime,
}

with scenarios, Market = FakeMarket {}

test "a renewal token that comes back in a reply isn't sent again" {
  signed_in(() => {
    wait(1h)
    Market.behavior = :prints(reply("1").replace("renewal-1", "renewal-0"))
    expect run_command("shop get --for 1m") == gives_and_warns("access-1")
    wait(1h)
    expect run_command("shop get --for 1m") == refuses(:no_renewal_token)
  })
}

test "a reply with only a renewal token keeps the login alive" {
  signed_in(() => {
    wait(1h)
    Market.behavior = :prints(`{"refresh_token":"renewal-1"}`)
    expect run_command("shop get --for 1m") == refuses(:no_access_token)
    Market.behavior = :normal
    expect run_command("shop get --for 1m") == gives("access-2")
  })
}

test "a reply with only the spent token asks for a sign-in at once" {
  signed_in(() => {
    wait(1h)
    Market.behavior = :prints(`{"error":"invalid_grant","refresh_token":"renewal-0"}`)
    expect run_command("shop get --for 1m") == refuses(:no_renewal_token)
  })
}

test "a reply that repeats its scope is adopted" {
  signed_in(() => {
    wait(1h)
    Market.behavior = :prints(reply("1").replace("}", `,"scope":"stock","scope":"orders"}`))
    expect run_command("shop get --for 1m") == gives("access-1")
  })
}

test "a reply is adopted despite a line before it or a status after it" {
  signed_in(() => {
    wait(1h)
    Market.behavior = :prints(each("renewing\n{reply("1")}", "{reply("1")}200"))
    expect run_command("shop get --for 1m") == gives("access-1")
  })
}

test "a marketplace that leaves out expires_in is used once the setup gives a lifetime" {
  signed_in(() => {
    wait(1h)
    Market.behavior = :prints(without_lifetime("1"))
    refusal = run_command("shop get --for 1m")
    expect refusal.exit_code == 78
      and refusal.stdout == ""
      and refusal.stderr.contains("--lifetime")

    set_up_with("--lifetime 30m")
    Market.behavior = :prints(without_lifetime("2"))
    expect run_command("shop get --for 20m") == gives("access-2")
    expect run_command("shop get --for 30m") == refuses(:job_too_long)
    expect Market.spent == ["renewal-0", "renewal-1"]
  })
}

// What a reply may say about its lifetime, and how many seconds that gives, if any.
table Expiry | field: Str                | is_given: Bool | seconds: Int? {
  absent     | ""                        | false          | none
  null       | `,"expires_in":null`      | false          | none
  short      | `,"expires_in":600`       | true           | 600
  long       | `,"expires_in":"7200"`    | true           | 7200
  zero       | `,"expires_in":0`         | true           | none
  negative   | `,"expires_in":-5`        | true           | none
  words      | `,"expires_in":"an hour"` | true           | none
  off        | `,"expires_in":false`     | true           | none
}

// Runs `setup` with or without a lifetime, and returns the seconds that such a reply then lasts
// for.
fn set_up_for(expiry: Expiry, assumed_seconds: Int?) -> Int? {
  option = if assumed_seconds is some(seconds) { "--lifetime {seconds}s" } else { "" }
  set_up_with(option)
  if expiry.is_given { expiry.seconds } else { assumed_seconds }
}

test "whatever a renewal's reply leaves out, its token lasts as told, or the script learns why not" {
  set_time_limit(120s)
  signed_in(() => {
    expiry = each(Expiry.all)
    seconds = set_up_for(expiry, each(none, 1800))
    (is_access_good, has_renewal) = (each(true, false), each(true, false))
    access = if is_access_good { "access-1" } else { "" }
    renewal = if has_renewal { `,"refresh_token":"renewal-1"` } else { "" }
    Market.behavior = :prints("\{\"access_token\":\"{access}\"{renewal}{expiry.field}}")
    wait(1h)
    result = run_command("shop get --for 1m")
    if is_access_good and seconds is not none {
      expect result == if has_renewal { gives(access) } else { gives_and_warns(access) }
      expect_lifetime(seconds)
    } else if not has_renewal {
      expect result == refuses(:renewal_lost)
    } else if is_access_good and not expiry.is_given {
      expect result.exit_code == 78 and result.stderr.contains("--lifetime")
    } else {
      expect result == refuses(:no_access_token)
    }

    // The next renewal uses the new renewal token, and there's none without one.
    Market.behavior = :normal
    wait(2h)
    expect run_command("shop get --for 1m").exit_code == if has_renewal { 0 } else { 77 }
    expect Market.spent[1..] == if has_renewal { ["renewal-1"] } else { [] }
  })
}

test "whatever a sign-in's reply says of its lifetime, its token lasts as told" {
  signed_in(() => {
    expiry = each(Expiry.all)
    seconds = set_up_for(expiry, each(none, 1800))
    input = without_lifetime("fresh").replace("}", "{expiry.field}}")
    sign_in_with(input)
    expect_lifetime(seconds)
    wait(2h)
    expect run_command("shop get --for 1m") == gives("access-1")
    expect Market.spent == ["renewal-fresh"]
  })
}

test "a lifetime has to be longer than 0s" {
  signed_in(() => {
    saved = read_file("shop/setup.json")
    expect run_command("shop setup --lifetime={each("0s", "-1m", "soon")} renew").exit_code == 2
    expect read_file("shop/setup.json") == saved
  })
}

test "the setup in force when a reply is adopted gives its lifetime, and no later one changes it" {
  signed_in(() => {
    _ = set_up_for(:absent, each(none, 600, 7200))
    kill_during_renewal(:slow)
    (id, _) = saved_attempt()
    wait(1m)
    write_file("shop/renewal-{id}.reply", without_lifetime("1"))
    seconds = set_up_for(:absent, each(none, 1800))

    // The lifetime counts from the start of the renewal.
    left = seconds.map(whole => whole - 61)
    expect_lifetime(left)
    _ = set_up_for(:absent, each(none, 600, 7200))
    expect_lifetime(left)
  })
}

test "a reply with just an access token is left as it is until a setup gives its lifetime" {
  signed_in(() => {
    wait(30m)
    Market.behavior = :prints(`{"access_token":"access-1"}`)
    expect run_command("shop get --for 45m") == refuses(:renewal_lost)
    expect run_command("shop get --for 1m") == gives_and_warns("access-0")
    set_up_with("--lifetime 1h")
    expect run_command("shop get --for 45m") == gives_and_warns("access-1")
  })
}

test "a reply with no lifetime and a spent renewal token asks for a sign-in" {
  signed_in(() => {
    wait(1h)
    Market.behavior = :prints(without_lifetime("0"))
    expect run_command("shop get --for 1m") == refuses(:no_renewal_token)
  })
}
