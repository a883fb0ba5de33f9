// The proof covers asking for another school's menus. These tests cover what it leaves out: the
// handlers, the writes, and a cook's lists of their own school.
import server/scenarios { anonymous }
import server/two_worlds
import ./district { admin, admin_token, cook, dietitian, with_server }
import ./main
import ./requests {
  alternatives, approve, cancel, change, preview, replace, send_back, substitute, week,
}
import ./two_bands { plan_of, stock, submit_mains, with_approved_mains }

with scenarios

fn main_without_trials() -> u8 {
  main.serve(has_trials: false) catch e { panic("the server failed: {e}") }
  0
}

// two_worlds tries a read with every mix of the scene's words, which for a trial's inputs is more
// than a test can hold. So those routes have a test of their own, below.
fn without_trials(scene: fn()) {
  scenarios.run(main_without_trials, settings: ["ADMIN_TOKEN={admin_token}"], scene)
}

test "no outsider can tell that a school has a menu" {
  set_time_limit(5m)
  two_worlds.run(without_trials, worlds => {
    // One school's id starts with the other's.
    (dee, ann, bo) = (dietitian("dee"), cook("ann", "oak"), cook("bo", "oa"))
    stock(dee)
    expect bo.put("/schools/oa/menus/2027-03-08", plan_of(["rice"])).status() == 201
    _ = worlds.secretly(owner: ann, outsiders: [bo, admin(), anonymous()], () => {
      expect approve(dee, submit_mains(ann, ["pasta"])).status() == 200
      substitute(ann, "monday", "pasta", "rice")
    })

    // These writes have inputs that have to agree, so they can't be made up one at a time.
    for outsider in [bo, admin()] {
      for reply in [
        outsider.put(week, plan_of(["rice"])),
        outsider.post("{week}/submit", ""),
        approve(outsider, 4),
        send_back(outsider, 4, "Replan"),
        substitute(outsider, "monday", "rice", "pizza"),
        replace(outsider, [change("monday", ["rice"], ["pasta"])]),
        cancel(outsider, "monday"),
      ] {
        expect reply.status() == 403
      }
    }

    worlds.also_get([week, "{week}/history", "/schools/oa/menus?limit=1"])
  })
}

// Returns the replies to trials that would each end another way for the school's own cook.
fn trials(client: scenarios.TestClient) -> List<Text> {
  replies = [
    preview(client, [change("monday", ["pasta"], ["rice"])]),
    preview(client, [change("monday", ["pasta"], ["rice"])], revision: 1),
    preview(client, [change("monday", ["pasta"], ["pizza"])]),
    preview(client, [change("monday", ["pasta"], ["cake"])]),
    preview(client, [change("friday", ["pasta"], ["rice"])]),
    alternatives(client, "remove=pasta"),
    alternatives(client, "remove=pasta&day=friday"),
  ]

  replies.map(reply => "{reply.status()} {reply.body}")
}

test "an outsider's trials end the same way whether a menu is missing, submitted or approved" {
  with_server(() => {
    (dee, ann) = (dietitian("dee"), cook("ann", "oak"))
    stock(dee)
    outsiders = [cook("bo", "oa"), admin(), anonymous()]
    (hidden, missing) = (outsiders.map(trials), trials(ann))
    revision = submit_mains(ann, ["pasta"])
    expect outsiders.map(trials) == hidden and trials(ann) != missing
    expect approve(dee, revision).status() == 200
    expect outsiders.map(trials) == hidden
  })
}

test "pages follow one another, and another school's cursor shows none of its rows" {
  with_server(() => {
    (dee, ann) = with_approved_mains(["pasta"])
    expect ann.put("/schools/oak/menus/2027-03-15", plan_of(["rice"])).status() == 201
    menus_cursor = dee.get("/schools/oak/menus?limit=1").text_at("next")
    older = ann.get("/schools/oak/menus?limit=1&from={menus_cursor}")
    expect older.text_at("items.0.week") == "2027-03-08" and older.json_at("next") == "null"
    history_cursor = dee.get("{week}/history?limit=1").text_at("next")
    expect ann.get("{week}/history?limit=1&from={history_cursor}").int_at("items.0.revision") == 2

    // These sort before and after Oak.
    for school in ["elm", "pine"] {
      (bo, menus) = (cook("bo", school), "/schools/{school}/menus")
      expect bo.put("{menus}/2027-03-08", plan_of(["rice"])).status() == 201
      expect not bo.get("{menus}?from={menus_cursor}").body.contains("oak")
      expect not bo.get("{menus}/2027-03-08/history?from={history_cursor}").body.contains("ann")
    }
  })
}
