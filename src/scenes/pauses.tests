// A member pauses its stay.
import server/scenarios { day, move_clock }
import ./helpers { act, fill_panel, log_in, set_policy, status_of, with_server }

test "a pause only has a day to resume on if that's within the term" with scenarios {
  with_server(() => {
    root = log_in("root")
    set_policy(root, `{"max_stay_days":10}`)
    [ann] = fill_panel(root, ["ann"]) else panic("one has joined")
    refusal = act(ann, "pause", `{"until":"2027-03-01"}`)
    expect refusal.status() == 400 and refusal.text_at("error") == "bad_date"

    reply = act(ann, "pause", `{"until":"2027-03-11"}`)
    expect reply.text_at("status") == "paused" and reply.json_at("resumes_on") == "null"
    expect act(ann, "pause", `{"until":"2027-03-10"}`).text_at("resumes_on") == "2027-03-10"

    move_clock(day * 9)
    expect status_of(ann) == "member"
    move_clock(day)
    expect status_of(ann) == "resting"
  })
}
