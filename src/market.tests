// A simulated marketplace and its renewal command, for the tests that run main.
import io
import tasks

// How the renewal command behaves.
pub type Conduct =
  | normal
  | slow                 // It takes 10s to print the reply.
  | offline              // It takes 10s to say that it didn't send the token.
  | tries_again          // It says that it didn't send the token, and sends it 10s later.
  | careless             // It prints nothing if it gets no token.
  | broken               // It exits without reading its input.
  | loses_reply          // It reaches the marketplace, and prints nothing.
  | prints(reply: Text)  // It reaches the marketplace, and prints this.

pub port Market {
  renew(token: Str) -> Text
  conduct() -> Conduct
}

pub shared type FakeMarket { pub spent: List<Text> = [], pub behavior: Conduct = :normal }

pub FakeMarket is Market {
  fn renew(edit self, token: Str) -> Text {
    expect not @spent.has(token)  // No renewal token ever arrives twice.
    @spent.push(token)
    reply("{@spent.size}")
  }

  fn conduct(self) -> Conduct { @behavior }
}

// The marketplace's tokens last for an hour.
pub fn reply(name: Str) -> Text {
  "\{\"access_token\":\"access-{name}\",\"refresh_token\":\"renewal-{name}\",\"expires_in\":3600}"
}

pub fn renewal_command() -> u8 {
  conduct = Market.conduct()
  if conduct is :broken { return 1 }
  input = (io.read_stdin() catch _ { return 1 }).utf8_lossy()
  if conduct is :careless and input.is_empty() { return 1 }
  token = input.strip_suffix("\n") else return say_not_sent()
  if conduct is :offline {
    _ = tasks.sleep(10s)
    return say_not_sent()
  }

  if conduct is :tries_again {
    _ = say_not_sent()
    _ = tasks.sleep(10s)
  }

  answer = Market.renew(token)
  match conduct {
    :normal | :careless | :tries_again => Console.print(answer)
    :slow => {
      _ = tasks.sleep(10s)
      Console.print(answer)
    }
    :loses_reply | :offline | :broken => return 1
    :prints(other) => Console.print(other)
  }

  0
}

fn say_not_sent() -> u8 {
  Console.print(`{"not_sent":true}`)
  1
}
