// A write is sent again under the same key, often after a crash, a power loss or a failed disk.
import json
import tasks
import server/scenarios { kill, start }
import ./compliance
import ./district { admin, cook, dietitian, with_server }
import ./replies { refusal, served }
import ./requests { cancel, change, replace, replacement_body, substitute, week }
import ./three_days { nachos_and_tacos, three_days_served, with_three_days }
import ./two_bands { main_dish, plan_of, stock, with_approved_mains, young_band }
import ./two_days { with_two_days }

with scenarios

test "every kind of write outlasts a power loss, and isn't done again by a retry" {
  with_server(() => {
    (dee, ann) = (dietitian("dee"), cook("ann", "oak"))
    stock(dee)
    leaver = "/people/{cook("bo", "elm").get("/me").text_at("id")}"

    // Done again, each would get another status.
    for i, (client, method, path, body, status) in [
      (dee, "DELETE", Text("/bands/k-5"), Text(""), 204),
      (dee, "PUT", "/bands/young", json.encode(young_band), 201),
      (dee, "PUT", "/recipes/soup", json.encode(main_dish(1)), 201),
      (ann, "PUT", week, plan_of(["pasta", "pasta"]), 201),
      (ann, "POST", "{week}/submit", "", 200),
      (dee, "POST", "{week}/approve", `{"revision":2}`, 200),
      (ann, "POST", "{week}/substitutions", `{"day":"monday","remove":"pasta","add":"soup"}`, 200),
      (
        ann,
        "POST",
        "{week}/replacements",
        replacement_body([change("monday", ["soup"], ["rice"])]),
        200,
      ),
      (ann, "POST", "{week}/cancellations", `{"day":"tuesday"}`, 200),
      (dee, "POST", "{week}/send-back", `{"revision":6,"comment":"Replan"}`, 200),
      (admin(), "DELETE", leaver, "", 204),
    ] {
      keyed = client.with_header("idempotency-key", "key-{i}")
      before = everything(dee)
      first = keyed.call(method, path, body)
      saved = everything(dee)
      expect first.status() == status and saved != before

      scenarios.power_loss()
      start([])
      expect everything(dee) == saved
      again = keyed.call(method, path, body)
      expect again.status() == status and again.body == first.body and everything(dee) == saved
    }
  })
}

fn everything(dee: scenarios.TestClient) -> List<Text> {
  paths: List<Text> = ["/bands", "/recipes", week, "{week}/history"]
  paths.map(path => dee.get(path).body) + [admin().get("/people").body]
}

test "a retry doesn't add a person twice, or show their token again" {
  with_server(() => {
    keyed = admin().with_header("idempotency-key", "key")
    body = `{"name":"Eve","role":"dietitian"}`
    token = keyed.post("/people", body).text_at("token")
    expect not keyed.post("/people", body).contains(token)
    expect admin().get("/people").int_at("items.size") == 1
  })
}

test "a key can't be used again for another swap" {
  with_server(() => {
    (_, ann) = with_two_days()
    keyed = ann.with_header("idempotency-key", "key")
    first = substitute(keyed, "monday", "tacos", "burger")
    expect first.status() == 200 and first.int_at("revision") == 4
    expect refusal(substitute(keyed, "tuesday", "pizza", "burger")) == "409 key_reused"
    expect ann.get(week).body == first.body
  })
}

// This runs with a crash, a power loss, a full disk or a failed sync at each write and sync in
// turn.
test "whatever fails, an acknowledged swap is kept and a retry isn't done twice" {
  set_time_limit(5m)
  with_server(() => {
    (_, ann) = with_approved_mains(["pasta", "pasta"])
    replies = simulate(() => tasks.map_index(2, i => swap_in_rice(ann, i)))

    saved = ann.get(week)
    expect ann.get("{week}/history").int_at("items.size") == saved.int_at("revision")
    for i, reply in replies {
      if reply.end is :status(200) { expect saved.text_at("days.{i}.dishes.0.id") == "rice" }
    }

    for i in 0..2 { expect swap_in_rice(ann, i).status() == 200 }
    expect ann.get(week).int_at("revision") == 5
  })
}

fn swap_in_rice(ann: scenarios.TestClient, day: Int) -> scenarios.Reply {
  keyed = ann.with_header("idempotency-key", "key-{day}")
  substitute(keyed, compliance.Weekday.all[day].name, "pasta", "rice")
}

test "whatever fails, a replacement is kept whole or not at all, and is only done once" {
  set_time_limit(5m)
  with_server(() => {
    (_, ann) = with_three_days()
    keyed = ann.with_header("idempotency-key", "key")
    reply = simulate(() => replace(keyed, nachos_and_tacos()))

    whole = "monday: nachos apple; tuesday: apple burger apple; wednesday: tacos apple"
    saved = ann.get(week)
    outcome = (saved.int_at("revision"), served(saved))
    expect outcome == (4, whole)
      or (outcome == (3, three_days_served) and reply.end is not :status(200))
    expect ann.get("{week}/history").int_at("items.size") == saved.int_at("revision")

    expect served(replace(keyed, nachos_and_tacos())) == whole
    expect ann.get(week).int_at("revision") == 4
  })
}

test "whatever fails, an acknowledged cancellation is kept and a retry isn't done twice" {
  set_time_limit(5m)
  with_server(() => {
    (_, ann) = with_three_days()
    keyed = ann.with_header("idempotency-key", "key")
    reply = simulate(() => cancel(keyed, "tuesday"))

    left = "monday: pizza apple; wednesday: pizza apple"
    saved = ann.get(week)
    outcome = (saved.int_at("revision"), served(saved))
    expect outcome == (4, left)
      or (outcome == (3, three_days_served) and reply.end is not :status(200))
    expect ann.get("{week}/history").int_at("items.size") == saved.int_at("revision")

    expect served(cancel(keyed, "tuesday")) == left
    kill()
    start([])
    expect cancel(keyed, "tuesday").status() == 200 and ann.get(week).int_at("revision") == 4
  })
}
