import server/scenarios { day, wait }
import ./forum { admin, list_species, moderator, sign_up, with_server }

with scenarios

test "an old session needs the password to delete the account" {
  with_server(() => {
    ann = sign_up("ann")
    wait(day)
    expect ann.delete("/me").status() == 403
    expect ann.call("DELETE", "/me", `{"password":"ann password"}`).status() == 204
  })
}

test "only an admin appoints and dismisses moderators" {
  with_server(() => {
    (boss, mo, ann) = (admin(), moderator(), sign_up("ann"))
    expect list_species(mo, "Osprey").status() == 200
    expect ann.put("/moderators/ann", "").status() == 403
    expect mo.put("/moderators/ann", "").status() == 403
    expect boss.put("/moderators/nobody", "").status() == 404
    expect boss.delete("/moderators/boss").status() == 403

    expect boss.delete("/moderators/mo").status() == 204
    expect list_species(mo, "Osprey").status() == 403
  })
}
