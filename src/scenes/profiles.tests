// Registering a household, and changing its profile.
import server/scenarios { kill, start }
import ./helpers {
  accept, id_of, invite, log_in, put_profile, register, set_targets, sign_up, with_one_place,
  with_server,
}

test "a household registers and edits its profile, which outlasts a crash" with scenarios {
  with_server(() => {
    ann = sign_up("ann")
    expect ann.get("/household").status() == 404
    expect put_profile(ann, "north", size: 0).status() == 400
    expect put_profile(ann, "north", birth_year: 2010).text_at("error") == "bad_age"
    expect put_profile(ann, "north", birth_year: 2009).status() == 201
    expect put_profile(ann, "south").status() == 200

    kill()
    start([])
    expect ann.get("/household").text_at("region") == "south"
  })
}

test "the oldest and largest household can register, and is counted in the top bands"
    with scenarios {
  with_one_place(root => {
    ann = sign_up("ann")
    refusal = put_profile(ann, "north", birth_year: 1896)
    expect refusal.status() == 400 and refusal.text_at("error") == "bad_age"
    expect put_profile(ann, "north", size: 100).status() == 400
    expect put_profile(ann, "north", size: 99, birth_year: 1897).status() == 201

    expect invite(root) == [id_of(ann)]
    accept(ann)
    membership = root.get("/membership/2027-03-01")
    expect ["size", "age"].map(it => membership.text_at("members.0.{it}")) == ["5+", "65+"]
  })
}

test "a household can only move to a region that's listed" with scenarios {
  with_server(() => {
    ann = register("ann", "north")
    set_targets(log_in("root"), `{"regions":{"west":0}}`)
    expect ann.get("/regions").json_at("regions") == `["west"]`
    expect put_profile(ann, "south").text_at("error") == "bad_region"
    expect put_profile(ann, "north", size: 3).status() == 200
  })
}
