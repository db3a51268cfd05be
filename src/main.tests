// Runs the real server on a simulated network, disk and clock. The tests here are of the server as
// a whole, and src/scenes has those of each feature.
import server/access_test { Customer }
import server/request_search
import server/scenarios { power_loss, start }
import ./scenes/helpers/callers { designer, page_server }
import ./scenes/helpers/drafts { Draft }
import ./scenes/helpers/inquiries { Inquiry, episode_page, forecast, only_gaps, without }
import ./scenes/helpers/requests { add, ask, protect }

const tokens: [Str] = [
  "DESIGNER_TOKENS=ann:[REDACTED]ann,bo:[REDACTED]bo",
  "PAGE_SERVER_TOKENS=web:[REDACTED]web",
]

pub fn with_server(scene: fn()) { scenarios.run(main, settings: tokens, scene) }

// `set_up` runs on the server's machine, before it starts.
pub fn with_server_after(set_up: concurrent fn(), scene: fn()) {
  scenarios.run(() => {
    set_up()
    main()
  }, settings: tokens, scene)
}

// Cuts the power, which loses whatever wasn't synced, and starts the server again.
pub fn restart() {
  power_loss()
  start([])
}

// Everyone works for one network, so the next two tests are about roles and not separate customers.
// They find each route by themselves, and copy the set-up's requests.
fn set_up_network(name: Str) -> Customer {
  id = add(Draft { subject: "\"show\":\"{name}\"" })
  picture = ask("width=30&height=30&text=0,25,30,5&zoom=150", page: "show={name}")
  _ = page_server().get(picture.text_at("file"))
  _ = protect(id, "")
  _ = forecast(Inquiry {
    subject: "\"show\":\"{name}\"",
    pages: episode_page,
    slots: `{"name":"a","width":50,"height":50,"zoom":150}`,
    countries: `"US","GB"`,
    more: without([id, id]) + only_gaps,
  })

  Customer {
    people: [designer(), page_server()],
    refused: [(page_server(), "/* except /picture /artwork/:id/file /healthz")],
  }
}

test "a page server may only get pictures, and a stranger nothing" with scenarios {
  set_time_limit(5m)
  access_test.run(with_server, set_up_network, [:shared("/*")])
}

test "no sequence of requests breaks a rule or gets a 500" (seed: request_search.Seed)
    with scenarios {
  request_search.run(with_server, seed, set_up_network)
}

test "the server won't start if a name or a token has both roles" with scenarios {
  page_servers = each("ann:[REDACTED]web", "web:[REDACTED]ann")
  settings = [tokens[0], "PAGE_SERVER_TOKENS={page_servers}"]
  scenarios.run(main, autostart: false, settings: settings, () => {
    ended = scenarios.run_command("")
    expect ended.exit_code == 2 and ended.stderr.contains("shares a name or a token")
  })
}
