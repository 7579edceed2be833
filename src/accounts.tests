import keys
import server/scenarios { anonymous, run_command }
import server/test_db
import ./database
import ./main
import ./lab { admin, researcher, technician, with_server }

with scenarios, Keys, keys.KeyChecks = lab.fake_keys()

test "only an admin adds accounts and hands out tokens" {
  with_server(() => {
    eve = `{"name":"eve","role":"admin"}`
    expect anonymous().post("/accounts", eve).status() == 401
    for client in [researcher("ann"), technician()] {
      expect client.post("/accounts", eve).status() == 403
      expect client.post("/accounts/1/token", "").status() == 403
    }
  })
}

test "a new token ends the last one" {
  with_server(() => {
    ann = researcher("ann")
    expect admin().post("/accounts/2/token", "").status() == 201
    expect ann.post("/accounts/2/token", "").status() == 401
  })
}

test "the token route doesn't pretend to replace ADMIN_TOKEN" {
  with_server(() => { expect admin().post("/accounts/1/token", "").status() == 409 })
}

test "whichever account is given tokens, each account has just one that works" {
  with_server(() => {
    // These are accounts 1, 2 and so on.
    var holders = [admin()] + Role.all.map(role => lab.add_account(role.name, role.name))
    at = each(0..holders.size)
    for _ in 0..2 {
      reply = admin().post("/accounts/{at + 1}/token", "")
      if reply.status() == 201 {
        expect holders[at].get("/read-types").status() == 401
        holders[at] = lab.with_token("renewed", reply.text_at("token"))
      }

      for holder in holders { expect holder.get("/read-types").status() == 200 }
    }
  })
}

test "the server doesn't start if ADMIN_TOKEN is unset, or short enough to guess" {
  Keys.known.retain((name, _) => name != "ADMIN_TOKEN")
  if each(false, true) { Keys.put("ADMIN_TOKEN", "x".repeat(15)) }
  test_db.run(main.main, database.Migrations.steps, autostart: false, () => {
    ended = run_command("")
    expect ended.exit_code == 2 and ended.stderr.contains("ADMIN_TOKEN")
  })
}
