// Opening the data that earlier builds saved.
import system
import time
import server/saved_state
import server/scenarios { TestClient, power_loss, start }
import /src/main
import /src/state { database }
import ./helpers { cancel_rotation, leaving_by_rotation, log_in, moves_in, rotate, staff_of }

// A build from before withdrawals could be recorded wrote this on 2027-01-07. Ann is a member, Bo
// has joined and withdrawn, and Cy is waiting.
const before_records: [u8] = embed "../../test/old_data/state.1"

// A build from before rotations wrote this on 2027-01-07, when Ann, Bo and Cy joined. Ann's
// retirement is planned for 2028-06-15, and the turnover limit is 2.
const before_rotations: [u8] = embed "../../test/old_data/before_rotations.1"

// Starts the server on a file that an older build saved. The scene is given a new admin of that
// name.
fn with_older_data(saved: [u8], admin: Str, scene: fn(TestClient)) {
  scenarios.run(
    main.main,
    settings: ["DATA=old", "ADMIN_NAME={admin}", "ADMIN_PASSWORD={admin} password"],
    files: [("old/state.1", saved)],
    () => scene(log_in(admin)),
  )
}

test "older data opens with no records, and a new one outlasts a restart" with scenarios {
  with_older_data(before_records, "mia", mia => {
    listed = mia.get("/households")
    for i, status in ["member", "withdrawn", "waiting"] {
      expect listed.text_at("households.{i}.household.status") == status
      expect listed.json_at("households.{i}.household.recorded_withdrawals") == "[]"
    }

    ann_id = listed.text_at("households.0.household.id")
    expect mia.post("/households/{ann_id}/withdrawal", `{"reason":"asked"}`).status() == 200
    power_loss()
    start([])
    expect mia.get("/households").json_at("households.0.household.recorded_withdrawals")
      == `[{"on":"2027-03-01","reason":"asked","by":"mia"}]`
  })
}

test "staff whom an older release appointed are listed" with scenarios {
  with_older_data(before_records, "mia", mia => {
    expect staff_of(mia) == ["mia admin", "root admin"]
  })
}

test "data from before rotations opens with the default settings, and none to cancel"
    with scenarios {
  with_older_data(before_rotations, "root", root => {
    policy = root.get("/policy")
    expect policy.int_at("rotation_min_stay_days") == 180
    expect policy.int_at("rotation_notice_days") == 30
    expect leaving_by_rotation(root) == [] and cancel_rotation(root) == []
    expect moves_in(root, rotate(root, 1)) == ["cy 2028-12-06"] and cancel_rotation(root) == ["cy"]
    expect root.get("/departures").text_at("departures.0.leaves_on") == "2028-06-15"
  })
}

// No scene can sign in with a password that a real build saved, so this opens the store itself.
test "an older release's withdrawal can't be taken back, even on its day"
    with Fs, Disk, FileInfo, FileControl = system.FakeDisk.new() {
  Fs.files["data/state.1"] = before_records
  with saved_state.Store = database.open() {
    [ann, bo, _] = database.state().households.all().values() else panic("three have registered")
    today = time.Date { year: 2027, month: 1, day: 7 }.day_number()
    expect bo.stays[0].end == today and bo.stays[0].ending is :withdrew

    var withdrawn = copy bo, member = copy ann
    expect withdrawn.undo_withdrawal(today) fails :nothing_to_undo
    withdrawn.volunteer(today)
    withdrawn.withdraw(today)
    expect withdrawn.undo_withdrawal(today) fails :nothing_to_undo

    member.withdraw(today)
    member.undo_withdrawal(today)
    expect member == ann
  }
}
