import system { FakeDisk }
import unix { FakeMachine, FakeProcess }
import ./renewer { Setup }
import ./tokens { Tokens }

with Fs, Disk, FileInfo, FileControl = FakeDisk.new(),
  Process = FakeProcess.new(),
  Machine = FakeMachine.new()

// A machine whose renewal command prints its reply and ends, just as it's being looked up.
type LastMoment { reply_file: Text }

LastMoment is Machine {
  forward memory, system, stay_awake

  fn process(self, _pid: Int) -> Machine.process {
    Fs.files[@reply_file] = copy `{"refresh_token":"next"}`.bytes
    :failed(:missing)
  }
}

test "a reply that's printed as its command is looked up is adopted" {
  setup = Setup {
    program: "renew",
    arguments: [],
    working_folder: "/",
    search_path: none,
    timeout: 1m,
    tokens_overlap: false,
  }

  folders.set_up("shop", setup)
  var folder = Folder.open("shop"), login = Login.new()
  login.sign_in(Tokens { access: none, renewal: "first" }, folder.now())
  id = folder.prepare_attempt()
  _ = login.spend(id, folder.now(), ProcessId { pid: 70, start_time: 500, init_start_time: none })
  with Machine = LastMoment { reply_file: "shop/renewal-{Int(id)}.reply" } {
    expect settle(edit folder, edit login) == :adopt(Tokens { access: none, renewal: "next" })
  }
}
