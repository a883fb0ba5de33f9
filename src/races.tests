// Several people act at the same time. `simulate` runs its closure many times, and with `only: []`
// just the order of the tasks changes.
import tasks
import server/scenarios { kill, start }
import ./district { admin, cook, dietitian, with_server }
import ./replies { refusal }
import ./requests {
  alternatives, approve, cancel, change, preview, put_recipe, replace, send_back, substitute, week,
}
import ./three_days { nachos_and_tacos, with_three_days }
import ./two_bands { main_dish, plan_of, stock, submit_mains, with_approved_mains }

with scenarios

test "of two swaps at once that only fit one at a time, just one is accepted" {
  with_server(() => {
    (_, ann) = with_approved_mains(["pasta", "pasta", "pasta", "pasta"])
    swaps = [(ann, "monday"), (cook("cy", "oak"), "tuesday")]
    statuses = simulate(only: [], () => tasks.map_index(2, i => {
      substitute(swaps[i].0, swaps[i].1, "pasta", "pizza").status()
    }))

    expect statuses.has(200) and statuses.has(422)
    expect ann.get(week).body.count(`"id":"pizza"`) == 1
  })
}

test "of two replacements at once that only fit one at a time, one is accepted, and only once" {
  with_server(() => {
    (_, ann) = with_three_days()
    replies = simulate(only: [], () => tasks.map_index(2, i => serve_hot_dog(ann, i)))
    winner = if replies[0].status() == 200 { 0 } else { 1 }
    loser = replies[1 - winner]
    expect replies[winner].status() == 200
    expect loser.status() == 422 and loser.json_at("violations.0.actual") == "866.66667"

    kill()
    start([])
    again = serve_hot_dog(ann, winner)
    expect again.status() == 200 and again.body == replies[winner].body
    expect again.int_at("revision") == 4 and ann.get(week).body == again.body
  })
}

fn serve_hot_dog(ann: scenarios.TestClient, i: Int) -> scenarios.Reply {
  keyed = ann.with_header("idempotency-key", "key-{i}")
  replace(keyed, [change(if i == 0 { "monday" } else { "wednesday" }, ["pizza"], ["hot-dog"])])
}

test "a trial that races with a replacement sees all of it or none" {
  with_server(() => {
    (dee, ann) = with_three_days()
    (before, both) = (trials(dee), nachos_and_tacos())
    seen = simulate(only: [], () => tasks.map_index(2, i => {
      if i == 0 { return trials(dee) }
      expect replace(ann, both).status() == 200
      trials(ann)
    }))

    for i, body in seen[0] { expect body == before[i] or body == seen[1][i] }
  })
}

fn trials(client: scenarios.TestClient) -> List<Text> {
  [
    preview(client, [change("tuesday", ["burger"], ["tacos"])]).body,
    alternatives(client, "remove=burger").body,
  ]
}

test "of two cancellations at once that would leave no day, just one is accepted" {
  with_server(() => {
    (_, ann) = with_approved_mains(["pasta", "rice"])
    asked = [(ann, "monday"), (cook("cy", "oak"), "tuesday")]
    replies = simulate(only: [], () => tasks.map_index(2, i => cancel(asked[i].0, asked[i].1)))
    loser = if replies[0].status() == 200 { 1 } else { 0 }
    expect replies[1 - loser].status() == 200 and refusal(replies[loser]) == "409 last_day"

    shown = ann.get(week)
    expect shown.int_at("revision") == 4 and shown.text_at("days.0.day") == asked[loser].1
  })
}

test "of a cancellation and a swap at once that only fit one at a time, just one is accepted" {
  with_server(() => {
    (_, ann) = with_three_days()
    cy = cook("cy", "oak")
    statuses = simulate(only: [], () => tasks.map_index(2, i => {
      if i == 0 { return cancel(ann, "monday").status() }
      substitute(cy, "tuesday", "burger", "nachos").status()
    }))

    outcome = "{statuses} {ann.get(week).json_at("bands.0.average_sodium_mg")}"
    expect outcome is "[200, 422] 750.00000" | "[422, 200] 800.00000"
  })
}

test "an approval that races with a new draft never approves the new one" {
  with_server(() => {
    (dee, ann) = (dietitian("dee"), cook("ann", "oak"))
    stock(dee)
    revision = submit_mains(ann, ["pasta"])
    statuses = simulate(only: [], () => tasks.map_index(2, i => {
      if i == 0 { return approve(dee, revision).status() }
      status = ann.put(week, plan_of(["rice"])).status()
      _ = ann.post("{week}/submit", "")
      status
    }))

    shown = ann.get(week)
    outcome = "{statuses} {shown.text_at("status")} {shown.text_at("days.0.dishes.0.id")}"
    expect outcome is "[200, 409] approved pasta" | "[409, 200] submitted rice"
  })
}

test "a swap that races with a send-back is either in the returned plan, or refused" {
  with_server(() => {
    (dee, ann) = with_approved_mains(["pasta"])
    statuses = simulate(only: [], () => tasks.map_index(2, i => {
      if i == 0 { return send_back(dee, 3, "Replan").status() }
      substitute(ann, "monday", "pasta", "rice").status()
    }))

    shown = ann.get(week)
    outcome = "{statuses} {shown.text_at("status")} {shown.text_at("days.0.dishes.0.id")}"
    expect outcome is "[200, 409] sent_back pasta" | "[409, 200] approved rice"
  })
}

test "an approval that races with a recipe's edit freezes the figures that it checked" {
  with_server(() => {
    (dee, ann, eve) = (dietitian("dee"), cook("ann", "oak"), dietitian("eve"))
    stock(dee)
    revision = submit_mains(ann, ["pasta"])
    statuses = simulate(only: [], () => tasks.map_index(2, i => {
      if i == 0 { return approve(dee, revision).status() }
      put_recipe(eve, "pasta", main_dish(2000)).status()
    }))

    shown = ann.get(week)
    outcome = "{statuses} {shown.text_at("status")} {shown.json_at("days.0.dishes.0.sodium_mg")}"
    expect outcome is "[200, 200] approved 800.000" | "[422, 200] submitted 2000.000"
  })
}

test "a swap that races with its cook's removal is either recorded, or refused" {
  with_server(() => {
    (dee, ann) = with_approved_mains(["pasta"])
    path = "/people/{ann.get("/me").text_at("id")}"
    statuses = simulate(only: [], () => tasks.map_index(2, i => {
      if i == 0 { return admin().delete(path).status() }
      substitute(ann, "monday", "pasta", "rice").status()
    }))

    outcome = "{statuses} {dee.get("{week}/history").int_at("items.size")}"
    expect outcome is "[204, 200] 4" | "[204, 401] 3"
  })
}
