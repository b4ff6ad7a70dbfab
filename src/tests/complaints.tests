// Complaints, their grace, and the count of tokens that were dropped in a row.
import tasks
import server/scenarios { CommandResult, read_file, run_command, wait }
import /src/main { signed_in }
import /src/market { FakeMarket, Market, reply }
import ./helpers {
  complain, end_login, expect_pace, gives, kept, kill_during_renewal, refuses, renew_under,
  set_up_with, sign_in_with, too_soon,
}

with scenarios, Market = FakeMarket {}

test "a rejected token is renewed once, however many scripts complain and however late" {
  signed_in(() => {
    expect complain("access-0\n") == gives("dropped")
    for _ in 0..2 {
      expect run_command("shop get --for 1m") == gives("access-1")
      expect complain("access-0") == gives("not current")
    }

    expect Market.spent == ["renewal-0"]
  })
}

test "scripts that complain together share one renewal" {
  signed_in(() => {
    results = simulate(only: [], () => tasks.map_index(3, _ => {
      expect complain("access-0").exit_code == 0
      run_command("shop get --for 1m")
    }))

    expect results.all(result => result == gives("access-1"))
  })
}

test "a complaint during an orphaned renewal causes no second one" {
  signed_in(() => {
    kill_during_renewal(:slow)
    wait(each(0s, 1m))
    expect complain("access-0").exit_code == 0
    expect run_command("shop get --for 1m") == gives("access-1")
  })
}

test "a complaint is judged against a reply that's waiting to be adopted" {
  signed_in(() => {
    kill_during_renewal(:slow)
    wait(1m)
    expect complain("access-0") == gives("not current")
    expect complain("access-1\r\n") == gives("dropped")
  })
}

test "a complaint has to name one token" {
  signed_in(() => {
    expect complain(each("", "\n", "access-0\naccess-0\n")) == refuses(:not_a_token)
    expect run_command("shop get --for 1m") == gives("access-0")
  })
}

test "a broken script has its way after 5, 10, 20, 40, 80 and 80 minutes" {
  signed_in(() => {
    renew_under("--pace 5m")
    for dropped, minutes in [5, 10, 20, 40, 80, 80] {
      (current, next) = ("access-{dropped + 1}", "{dropped + 2}")
      expect complain(current) == kept(60 * minutes)
      wait(1m * minutes - 1s)
      expect complain(current) == kept(1)
      wait(1s)
      expect complain(current) == gives("dropped")
      Market.behavior = :prints(reply(next).replace("3600", "7200"))
      expect run_command("shop get --for 1m --wait 0s") == gives("access-{next}")
      expect_pace(300, dropped + 1)
    }
  })
}

test "complaints during the grace change nothing, and aren't acted on later" {
  signed_in(() => {
    renew_under("--pace 5m")
    expect run_command("shop get --for 30m") == gives("access-1")
    saved = read_file("shop/login.json")
    results = simulate(only: [], () => tasks.map_index(3, _ => complain("access-1")))
    expect results.all(result => result.exit_code == 75 and result.stdout == "kept\n")
    expect complain("access-0") == gives("not current")
    expect read_file("shop/login.json") == saved
    wait(20m)
    expect run_command("shop get --for 1m") == gives("access-1")
    expect run_command("shop get --for 45m --wait 0s") == refuses(:busy)
  })
}

test "a token is only kept until it expires, however long the pace" {
  signed_in(() => {
    renew_under("--pace {each("2h", "300000000h")}")
    expect complain("access-1") == kept(3600)
    wait(1h)
    expect complain("access-1") == gives("dropped")
  })
}

test "a complaint has no grace until a renewal may have been sent" {
  signed_in(() => {
    set_up_with("--pace 5m")
    (conduct, answer): (market.Conduct, CommandResult) =
      each((:offline, gives("dropped")), (:broken, gives("dropped")), (:loses_reply, kept(300)))
    Market.behavior = conduct
    expect run_command("shop get --for 1h").stdout == ""
    expect complain("access-0") == answer
  })
}

test "a sign-in's token has the grace and the pace of the renewal before it" {
  signed_in(() => {
    set_up_with("--pace 1h")
    sign_in_with(`{"refresh_token":"r0"}`)
    Market.behavior = :prints(`{"access_token":"a1","refresh_token":"r1","expires_in":7200}`)
    expect run_command("shop get --for 1m --wait 0s") == gives("a1")
    expect complain("a1\n") == kept(3600)
    input = `{"access_token":"b0","refresh_token":"s0","expires_in":300}`
    sign_in_with(input)
    expect complain("b0\n") == kept(300)
    expect run_command("shop get --for 10m --wait 1s") == too_soon(3599)
    set_up_with("--pace 4s")
    Market.behavior = :prints(`{"access_token":"b1","refresh_token":"s1","expires_in":7200}`)
    expect run_command("shop get --for 10m") == gives("b1")
    expect Market.spent == ["r0", "s0"]
  })
}

// Leaves access-2 as the current token, just renewed, under a pace of five minutes.
fn drop_two_tokens() {
  for number in 0..2 {
    expect complain("access-{number}") == gives("dropped")
    expect complain("access-{number}") == gives("not current")
    expect run_command("shop get --for 1us") == gives("access-{number + 1}")
  }

  set_up_with("--pace 5m")
  expect_pace(300, dropped: 2)
}

test "a run of dropped tokens ends when an expired one is dropped" {
  signed_in(() => {
    drop_two_tokens()
    wait(1h)
    expect_pace(0, dropped: 2)
    expect complain("access-2") == gives("dropped")
    expect_pace(0)
  })
}

test "a run of dropped tokens ends when a renewal replaces one that wasn't dropped" {
  signed_in(() => {
    drop_two_tokens()
    wait(each(30m, 2h))
    expect run_command("shop get --for 45m") == gives("access-3")
    expect_pace(300)
  })
}

test "a run of dropped tokens ends with a sign-in, if that changes the login" {
  signed_in(() => {
    drop_two_tokens()
    expect run_command("shop sign-in", input: reply("1")) == refuses(:already_spent)
    sign_in_with(reply("2"))
    expect_pace(300, dropped: 2)
    sign_in_with(reply("fresh"))
    expect_pace(300)
  })
}

test "a run of dropped tokens ends with a sign-out" {
  signed_in(() => {
    drop_two_tokens()
    end_login()
    expect_pace(300)
  })
}

test "a run of dropped tokens outlasts a reply that has no access token" {
  signed_in(() => {
    expect complain("access-0") == gives("dropped")
    Market.behavior = :prints(`{"refresh_token":"renewal-1"}`)
    expect run_command("shop get --for 1m") == refuses(:no_access_token)
    Market.behavior = :normal
    expect run_command("shop get --for 1m") == gives("access-2")
    set_up_with("--pace 5m")
    expect_pace(300, dropped: 1)
  })
}
