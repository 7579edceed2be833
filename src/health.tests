// What a monitor is told by /healthz.
import keys
import server/scenarios { anonymous, set_peer, wait }
import ./lab { with_server }

with scenarios, Keys, keys.KeyChecks = lab.fake_keys()

test "the health check is 503 while the database is down or silent, and 200 once it's back" {
  with_server(() => {
    expect anonymous().get("/healthz").status() == 200

    set_peer("sql", each(:down, :stall))
    wait(15s)
    reply = anonymous().get("/healthz")
    expect reply.status() == 503
    expect reply.body == `{"error":"it can't be done now"}`

    set_peer("sql", :ok)
    wait(15s)
    expect anonymous().get("/healthz").body == "ok"
    expect lab.admin().get("/read-types").status() == 200
  })
}
