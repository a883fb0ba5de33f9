// The proof covers asking for another school's menus. These tests cover what it leaves out: the
// handlers, the writes, and a cook's lists of their own school.
import server/scenarios { anonymous }
import server/two_worlds
import ./district { admin, cook, dietitian, plan, stock, week, with_server }
import ./oak

with scenarios

test "no outsider can tell that a school has a menu" {
  set_time_limit(5m)
  two_worlds.run(with_server, worlds => {
    // One school's id starts with the other's.
    (dee, ann, bo) = (dietitian("dee"), cook("ann", "oak"), cook("bo", "oa"))
    stock(dee)
    expect bo.put("/schools/oa/menus/2027-03-08", plan(["rice"])).status() == 201
    _ = worlds.secretly(owner: ann, outsiders: [bo, admin(), anonymous()], () => {
      expect district.approve(dee, district.submit(ann, ["pasta"])).status() == 200
      district.substitute(ann, "monday", "pasta", "rice")
    })

    // These writes have inputs that have to agree, so they can't be made up one at a time.
    for outsider in [bo, admin()] {
      for reply in [
        outsider.put(week, plan(["rice"])),
        outsider.post("{week}/submit", ""),
        district.approve(outsider, 4),
        district.send_back(outsider, 4, "Replan"),
        district.substitute(outsider, "monday", "rice", "pizza"),
        oak.replace(outsider, [oak.change("monday", ["rice"], ["pasta"])]),
      ] {
        expect reply.status() == 403
      }
    }

    worlds.also_get([week, "{week}/history", "/schools/oa/menus?limit=1"])
  })
}

test "pages follow one another, and another school's cursor shows none of its rows" {
  with_server(() => {
    (dee, ann) = district.with_approved(["pasta"])
    expect ann.put("/schools/oak/menus/2027-03-15", plan(["rice"])).status() == 201
    menus_cursor = dee.get("/schools/oak/menus?limit=1").text_at("next")
    older = ann.get("/schools/oak/menus?limit=1&from={menus_cursor}")
    expect older.text_at("items.0.week") == "2027-03-08" and older.json_at("next") == "null"
    history_cursor = dee.get("{week}/history?limit=1").text_at("next")
    expect ann.get("{week}/history?limit=1&from={history_cursor}").int_at("items.0.revision") == 2

    // These sort before and after Oak.
    for school in ["elm", "pine"] {
      (bo, menus) = (cook("bo", school), "/schools/{school}/menus")
      expect bo.put("{menus}/2027-03-08", plan(["rice"])).status() == 201
      expect not bo.get("{menus}?from={menus_cursor}").body.contains("oak")
      expect not bo.get("{menus}/2027-03-08/history?from={history_cursor}").body.contains("ann")
    }
  })
}
