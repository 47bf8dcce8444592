// The policy and the targets.
import json
import server/scenarios
import /src/policy { max_regions }
import /src/profile { max_region_bytes }
import ./helpers {
  fill_panel, hire, log_in, put_profile, set_policy, set_targets, sign_up, status_of, with_server,
}

test "managers set the policy and the targets, and analysts only read them" with scenarios {
  with_server(() => {
    (mia, ada) = (hire("mia", "manager"), hire("ada", "analyst"))
    set_policy(mia, `{"max_stay_days":90}`)
    set_policy(mia, `{"rest_days":30}`)
    expect mia.patch("/policy", `{"rest_days":0}`).status() == 400
    expect ada.patch("/policy", `{"rest_days":1}`).status() == 403
    policy = ada.get("/policy")
    expect policy.int_at("max_stay_days") == 90 and policy.int_at("rest_days") == 30

    targets = `{"regions":{"west":3},"sizes":{"1":1,"5+":2},"ages":{"18-34":3}}`
    set_targets(mia, targets)
    expect mia.put("/targets", `{"sizes":{"6":1}}`).status() == 400
    expect mia.put("/targets", `{"regions":{"west":-1}}`).status() == 400
    expect ada.put("/targets", `{}`).status() == 403
    expect ada.get("/targets").body == targets
  })
}

test "new targets replace all of the old ones, and a dropped region keeps its members"
    with scenarios {
  with_server(() => {
    root = log_in("root")
    [ann] = fill_panel(root, ["ann"]) else panic("one has joined")
    set_targets(root, `{"sizes":{"2":1}}`)
    expect ann.get("/regions").json_at("regions") == "[]"
    refusal = put_profile(sign_up("bo"), "north")
    expect refusal.status() == 400 and refusal.text_at("error") == "bad_region"

    expect status_of(ann) == "member"
    expect root.get("/balance").json_at("regions.north")
      == `{"target":0,"members":1,"offers":0,"shortfall":0}`
  })
}

// Every byte of every name is escaped, and each region is on an indented line of its own.
test "the largest targets are accepted in their longest spelling" with scenarios {
  with_server(() => {
    regions = List.filled_by(max_regions, n => {
      name = n.zero_pad(max_region_bytes).bytes.map(byte => "\\u{Int(byte).hex(4)}").join("")
      "\r\n        \"{name}\": 1000000"
    })

    root = log_in("root")
    set_targets(root, "\{\"regions\":\{{regions.join(",")}}}")
    expect root.get("/regions").int_at("regions.size") == max_regions
  })
}
