// What a monitor is told by /healthz.
import keys
import server/scenarios { anonymous, set_peer, wait }
import ./lab { with_server }

with scenarios, Keys, keys.KeyChecks = lab.fake_keys()

test "the health check is 503 while the database is down or silent, and 200 once it's back" {
  with_server(() => {
    expect anonymous().get("/healthz").status() == 200

    set_peer("sql", each(:down, :stall))
    wait(15s)
    reply = anonymous().get("/healthz")
    expect reply.status() == 503
    expect reply.body == `{"error":"it can't be done now"}`

    set_peer("sql", :ok)
    wait(15s)
    expect anonymous().get("/healthz").body == "ok"
    expect lab.admin().get("/read-types").status() == 200
  })
}

table Condition | response: scenarios.PeerResponse | status: Int {
  well          | :ok                              | 200
  distant       | :slow(100ms)                     | 200
  down          | :down                            | 503
  silent        | :stall                           | 503
  hanging_up    | :drop                            | 503
}

// Each is a condition of the database, and whether a monitor keeps asking meanwhile.
type Spells = List<(Condition, Bool)> where it.size <= 4

test "whatever the database goes through, the health check soon agrees with what callers get" (
  spells: Spells,
) {
  set_time_limit(2m)
  with_server(
    () => for (condition, is_watched) in spells {
      set_peer("sql", condition.response)
      deadline = Clock.now() + 15s
      while Clock.now() < deadline {
        if is_watched { _ = anonymous().get("/healthz") }
        wait(1s)
      }

      expect anonymous().get("/healthz").status() == condition.status
      expect (lab.admin().get("/read-types").end is :status(200)) == (condition.status == 200)
    }
  )
}
