// No token is left in our files, and the seller's files are left alone.
import io
import server/scenarios {
  count_files_containing, power_loss, read_file, run_command, start_command, wait, write_file,
}
import /src/main { signed_in }
import /src/market { FakeMarket, Market, reply }
import ./helpers {
  end_login, expect_no_token_in_files, expect_nothing_left, gives, interrupt_anywhere,
  kill_during_renewal, renew_under,
}

with scenarios, Market = FakeMarket {}

test "only the latest attempt's files are kept" {
  signed_in(() => {
    for number in 1..=2 {
      wait(1h)
      expect run_command("shop get --for 1m") == gives("access-{number}")
    }

    expect count_files_containing("access-1") == 0
  })
}

test "a sign-out removes the output of renewals, and leaves the seller's files and the setup" {
  signed_in(() => {
    renew_under("")
    kill_during_renewal(each(:normal, :loses_reply))
    setup = read_file("shop/setup.json")
    for name in ["notes", "renewal-old.log"] { write_file("shop/{name}", "mine") }
    end_login()
    expect_no_token_in_files()
    expect (io.list_names("shop") catch _ { [] })
      == ["login.json", "notes", "renewal-old.log", "setup.json"]
    expect read_file("shop/notes") == "mine" and read_file("shop/setup.json") == setup
  })
}

type Planted = nothing | file | empty_folder | full_folder

fn plant(name: Str, planted: Planted) {
  match planted {
    :nothing => {}
    :file => write_file("shop/{name}", "mine")
    :empty_folder => io.make_folders("shop/{name}") catch _ { panic("the folder is ours") }
    :full_folder => write_file("shop/{name}/note", "mine")
  }
}

fn is_intact(name: Str, planted: Planted) -> Bool {
  kind = (io.stat("shop/{name}") catch _ { none })?.kind
  match planted {
    :nothing => kind is none
    :file => read_file("shop/{name}") == "mine"
    :empty_folder => kind == :folder
    :full_folder => read_file("shop/{name}/note") == "mine"
  }
}

test "whatever has a renewal's or a draft's name, it's only removed if the rule makes it ours" {
  set_time_limit(120s)
  signed_in(() => {
    renew_under("")
    (as_reply, as_log) = (each(Planted.all), each(Planted.all))
    as_draft: Planted = each(:nothing, :empty_folder, :full_folder)
    draft = ".login.json.49b54b82f1ecb566{each("", "-2")}.saving~"
    plant("renewal-7.reply", as_reply)
    plant("renewal-7.log", as_log)
    plant("renewal-70.log", :file)
    plant(draft, as_draft)
    if each(false, true) {
      wait(1h)
      expect run_command("shop get --for 1m") == gives("access-2")
      expect count_files_containing("access-1") == 0
    } else {
      end_login()
      expect_no_token_in_files()
    }

    is_log_ours = as_log is :file and as_reply is :file
    expect is_intact("renewal-7.reply", if as_reply is :file { :nothing } else { as_reply })
    expect is_intact("renewal-7.log", if is_log_ours { :nothing } else { as_log })
    expect is_intact("renewal-70.log", :file) and is_intact(draft, as_draft)
  })
}

test "a sign-out removes a draft of the login that later saves pass over" {
  signed_in(() => {
    write_file("shop/.login.json.49b54b82f1ecb566-2.saving~", read_file("shop/login.json") else "")
    end_login()
    expect_no_token_in_files()
  })
}

// A log that outlasted its reply would be taken for the seller's, and kept for good.
test "whatever fails while a log with a token is being removed, the next sign-out leaves none" {
  set_time_limit(120s)
  signed_in(() => {
    renew_under("")
    for name in io.list_names("shop") catch _ { [] } {
      if name.ends_with(".log") { write_file("shop/{name}", reply("1")) }
    }

    wait(1h)
    command = each("sign-out", "get --for 1m")
    _ = simulate(() => run_command("shop {command}"))
    wait(1m)
    end_login()
    expect_nothing_left()
  })
}

test "wherever a sign-out is killed or loses power, running it again finishes the job" {
  set_time_limit(120s)
  signed_in(() => {
    kill_during_renewal(:slow)
    wait(1m)
    has_power = each(true, false)
    leaving = start_command("shop sign-out")
    interrupt_anywhere(leaving, () => if has_power { leaving.signal(:kill) } else { power_loss() })
    if leaving.stdout() != "signed out\n" { end_login() }
    expect_nothing_left()
  })
}

test "whatever fails during a sign-out, it only says that it's done if it is" {
  set_time_limit(120s)
  signed_in(() => {
    renew_under("")
    if simulate(() => run_command("shop sign-out")).stdout != "signed out\n" { end_login() }
    expect_nothing_left()
  })
}

test "a sign-out leaves no token behind, wherever a renewal's helper was killed before it" {
  set_time_limit(120s)
  signed_in(() => {
    renew_under("")
    wait(1h)
    helper = start_command("shop get --for 1m")
    interrupt_anywhere(helper, () => helper.signal(:kill))
    wait(1s)
    end_login()
    expect_nothing_left()
  })
}
