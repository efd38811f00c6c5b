// What the scripts share: starting the built server, and sending it the largest orders.
import exec
import json { Json }
import settings
import web

pub const most_orders = 1_000

data Login is Json { name: Text, password: Text }
data Account is Json { id: Text, token: Text }

pub data Address { street: Text, postcode: Text }
pub Address is Json

pub data OtherName { name: Text, person: Text }
pub OtherName is Json

pub data NewOrder {
  people: List<Text>,
  other_names: List<OtherName>,
  from: Address,
  other_streets: List<Text>,
  to: Address,
  first_day: Text,
  last_day: Text,
}

pub NewOrder is Json

pub data Order {
  id: Text,
  status: Text,
  people: List<Text>,
  other_names: List<OtherName>,
  other_streets: List<Text>,
}

pub Order is Json

data Orders is Json { orders: List<Order>, next: Text? }

// Starts the server, and waits until it says that it's ready.
pub fn start(more_settings: List<exec.EnvVar> = []) -> exec.Child {
  program = settings.program("PROGRAM") else panic("PROGRAM isn't set")
  options = exec.Start {
    output: :pipe,
    error: :inherit,
    overrides: exec.any_environment(),
    settings: more_settings + [
      exec.EnvVar { name: "POSTMASTER_NAME", value: "pat" },
      exec.EnvVar { name: "POSTMASTER_PASSWORD", value: "a long password" },
    ],
  }

  :started(server) = exec.start(program, options) else panic("the server didn't start")
  if Exec.stream(server, :output)?.next() is none { panic("the server didn't start") }
  server
}

// Joins or logs in, and returns the account's id and a client that sends its token.
pub fn enter(path: Url, name: Str) -> (Text, web.Client) {
  url = settings.url("URL") else panic("URL isn't set")
  login = json.encode(Login { name, password: "a long password" })
  account = web.Client { site: web.site(url) }.post_json<Account>(path, login)
  (
    account.id,
    web.Client { site: web.site(url), auth: web.bearer_from_secret(copy account.token, url) },
  )
}

pub fn set_role(postmaster: web.Client, id: Str, role: Str) {
  body = json.object().put("role", role).finish()
  _ = postmaster.request("/accounts/{id}/role", web.Request { method: "PUT", body: :json(body) })
}

// Text of exactly `size` characters, nearly all of which take four bytes.
pub fn longest(number: Int, size: Int) -> Text { number.zero_pad(4) + "\u{20bb7}".repeat(size - 4) }

pub fn house(number: Int) -> Address {
  Address { street: longest(number, 200), postcode: longest(0, 20) }
}

pub fn other_street(number: Int, spelling: Int) -> Text { longest(number, 199) + "{spelling}" }

// Its 50 names are those of that many people. It takes the most room with one.
pub fn largest_order(from: Int, to: Int, people: Size = 1) -> NewOrder {
  NewOrder {
    people: List.filled_by(people, i => longest(i, 200)),
    other_names: List.filled_by(50 - people, i => OtherName {
      name: longest(people + i, 200),
      person: longest(0, 200),
    }),
    from: house(from),
    other_streets: List.filled_by(10, i => other_street(from, i)),
    to: house(to),
    first_day: "2000-01-01",
    last_day: "9999-12-31",
  }
}

pub fn count_listed(client: web.Client, list: Str) -> Int {
  var count = 0, cursor = ""
  loop {
    page = client.get_json<Orders>("/{list}?limit=200&cursor={cursor}")
    count += page.orders.size
    cursor = page.next else return count
  }
}
