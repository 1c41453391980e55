import server/scenarios { anonymous }
import ./desk { add_holder, operator, test_keys, with_server }

with scenarios
with Keys, KeyChecks = test_keys()

test "only operators manage accounts, and a new token ends the last one" {
  with_server(() => {
    north = add_holder("north")
    expect operator().get("/accounts").text_at("items.1.name") == "north"
    expect anonymous().get("/accounts").status() == 401
    expect north.client.get("/accounts").status() == 403
    expect north.client.post("/accounts", `{"name":"me","role":"operator"}`).status() == 403
    expect north.client.post("/accounts/{north.id}/token", "").status() == 403

    expect operator().post("/accounts/{north.id}/token", "").status() == 201
    expect north.client.get("/accounts").status() == 401
  })
}

test "an account isn't added twice" {
  with_server(() => {
    _ = add_holder("north")
    again = operator().post("/accounts", `{"name":"north","role":"holder"}`)
    expect again.status() == 409 and again.text_at("code") == "name_taken"
  })
}
