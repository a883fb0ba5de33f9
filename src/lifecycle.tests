// Compares the server with a plain model of a menu's whole life, while recipes and bands come and
// go. After each step it reads every menu back, so a step that's refused has to change nothing, and
// one that's accepted has to leave the other menus alone. The model calls none of the program's
// code. Its only nutrient is sodium, since model.tests covers the arithmetic.
import json
import random
import server/scenarios { Reply, TestClient }
import ./district { admin, cook, dietitian, with_server }
import ./replies
import ./requests { replacement_body }

type Which = Int where 0 <= it <= 2
type Spot = Int where 0 <= it <= 1
type Sodium = Int where 0 <= it <= 3
type Limit = Int where 2 <= it <= 6

// `due` is whoever the action is meant for.
type Caller = due | own_cook | other_cook | dietitian | admin

// No plan has day 2, and there's no recipe 3.
type Id = Int where 0 <= it <= 3
type Ids = List<Id> where it.size <= 3
data Change { day: Which, remove: Ids, add: Ids }
type Changes = List<Change> where it.size <= 2

// A plan has two days of two recipes. The Bools say whether the revision that's named is stale.
// A submission may name none.
type Action =
  | draft([[Which; 2]; 2])
  | submit(Bool?)
  | approve(Bool)
  | send_back(Bool)
  | swap(Spot, Which, Which)
  | replace(Changes, Bool)
  | cancel(Which, Bool)

// `revise` may name a band that gets two servings of the recipe, where the usual portion is one.
// `ask` is for the alternatives to a recipe, on one day or all.
type Step =
  | act(Which, Caller, Action)
  | revise(Which, Sodium, Spot?)
  | set_band(Spot, Limit?)
  | ask(Which, Which, Spot?)
  | restart

type Steps = List<Step> where it.size <= 20

// One school's id starts with the other's, and a week's days needn't be in order.
const schools: List<Text> = ["oak", "oak", "oak-2"]
const mondays: List<Text> = ["2027-03-08", "2027-03-15", "2027-03-08"]
const days: List<Text> = ["saturday", "tuesday"]

fn day_name(day: Which) -> Text {
  if day < days.size { days[day] } else { "friday" }
}

fn path(which: Which) -> Text { "/schools/{schools[which]}/menus/{mondays[which]}" }

data Dish { id: Int, sodium: Int = 1, doubled_for: Int? = none }

// Each recipe, and each band's limit on sodium.
data Catalog {
  recipes: [Dish; 3] = [Dish { id: 0 }, Dish { id: 1 }, Dish { id: 2 }],
  limits: [Int?; 2] = [none, none],
}

// Saves a band, or with no limit removes it. Returns the status, and any recipes in the way.
fn Catalog.set_band(edit self, band: Spot, limit: Limit?) -> Text {
  if limit is none {
    if @limits[band] is none { return "404" }
    in_the_way = @recipes.filter(dish => dish.doubled_for == band).map(dish => "r{dish.id}")
    if not in_the_way.is_empty() { return "409 {json.encode(in_the_way)}" }
  }

  status: Text = if limit is none { "204" } else if @limits[band] is none { "201" } else { "200" }
  @limits[band] = limit
  status
}

// Each day's dishes. A day that's been cancelled has none.
type Served = List<List<Dish>>

// `served` and `limits` follow the catalog until the menu is approved. `as_approved` is what
// the dietitian last approved, whatever has been swapped since.
data Menu {
  status: Text = "missing",
  served: Served = [],
  as_approved: Served = [],
  limits: [Int?; 2] = [none, none],
  history: List<Text> = [],
}

fn Menu.follow(edit self, catalog: Catalog) {
  if @status == "approved" { return }
  @served = as_drafted_today(@served, catalog)
  @limits = catalog.limits
}

fn as_drafted_today(served: Served, catalog: Catalog) -> Served {
  served.map(day => day.map(dish => catalog.recipes[dish.id]))
}

// Returns each band whose limit is broken, and that limit.
fn broken(served: Served, limits: [Int?]) -> List<Text> {
  day_count = served.count(day => not day.is_empty())
  var lines = List<Text>()
  for band, limit in limits {
    total =
      served.sum(day => day.sum(dish => dish.sodium * if dish.doubled_for == band { 2 } else { 1 }))
    if limit is some(max) and total > day_count * max { lines.push("b{band} {max}.00000") }
  }

  lines
}

fn is_stale(action: Action) -> Bool {
  action is :submit(some(true))
    | :approve(true)
    | :send_back(true)
    | :replace(_, true)
    | :cancel(_, true)
}

fn is_malformed(action: Action) -> Bool {
  match action {
    :swap(_, removed, added) => removed == added
    :replace(changes, _) => changes.is_empty()
      or Set.of(changes.map(change => change.day)).size < changes.size
      or changes.any(change => change.remove.size + change.add.size == 0)
      or changes.any(change => Set.of(change.remove).has_any(Set.of(change.add)))
    else => false
  }
}

// Takes an action as the one who's meant to. Returns "ok", or why it's refused.
fn Menu.take_action(edit self, action: Action, catalog: Catalog) -> Text {
  if @status == "missing" and action is not :draft(_) { return "not_found" }
  if is_stale(action) { return "stale_revision" }
  match (action, @status[..]) {
    (:draft(plan), "missing" | "draft" | "submitted" | "sent_back") => {
      @served = plan.map(day => day.map(id => catalog.recipes[id]))
      @record("draft", "drafted")
    }
    (:submit(_), "draft" | "sent_back") => @record("submitted", "submitted")
    (:send_back(_), "submitted" | "approved") => @record("sent_back", "sent_back")
    (:approve(_), "submitted") => {
      if catalog.limits.all(limit => limit is none) { return "no_bands" }
      reasons = broken(@served, catalog.limits)
      if not reasons.is_empty() { return "breaks_rules {reasons}" }
      @as_approved = @served
      @record("approved", "approved")
    }
    (:swap(day, removed, added), "approved") => {
      var proposed = copy @served
      spot = proposed[day].find_where(dish => dish.id == removed) else return "not_on_menu"
      proposed[day][spot] = catalog.recipes[added]
      return @serve(proposed, "substituted", catalog)
    }
    (:replace(changes, _), "approved") => return @replace(changes, catalog)
    (:cancel(day, _), "approved") => return @cancel(day, catalog)
    else => return "wrong_status"
  }

  "ok"
}

fn Menu.serves(self, day: Which) -> Bool { day < @served.size and not @served[day].is_empty() }

fn Menu.cancel(edit self, day: Which, catalog: Catalog) -> Text {
  if not @serves(day) { return "not_on_menu" }
  if not @serves(1 - day) { return "last_day" }
  var proposed = copy @served, binding = copy catalog
  proposed[day] = []

  // A rule that the week already misses doesn't count, and here each band has just one.
  for band in 0..2 {
    missed = broken(as_drafted_today(@served, catalog), catalog.limits)
    if missed.any(line => line.starts_with("b{band} ")) { binding.limits[band] = none }
  }

  @serve(proposed, "cancelled", binding)
}

fn Menu.replace(edit self, changes: [Change], catalog: Catalog) -> Text {
  var proposed = copy @served
  for change in changes {
    day = day_name(change.day)
    if not @serves(change.day) { return "not_on_menu {day}" }

    // A removed serving leaves a hole, and the added dishes go in the first.
    var places: List<Dish?> = proposed[change.day].map(dish => some(dish))
    for id in change.remove {
      spot = places.find_where(place => place?.id == id) else return "not_on_menu {day}"
      places[spot] = none
    }

    if change.add.has(3) { return "unknown_recipe {day}" }
    hole = places.find_where(place => place is none) else places.size
    for i, id in change.add { places.insert(hole + i, catalog.recipes[id]) }
    proposed[change.day] = places.filter_map(place => place)
    if not (1 <= proposed[change.day].size <= 20) { return "day_size {day}" }
  }

  @serve(proposed, "replaced", catalog)
}

// Judges an approved week's new dishes, and serves them if they pass.
fn Menu.serve(edit self, proposed: Served, action: Str, catalog: Catalog) -> Text {
  var reasons = broken(proposed, @limits)
  for reason in @broken_newer(proposed, catalog) {
    if not reasons.has(reason) { reasons.push("{reason} newer") }
  }

  if not reasons.is_empty() { return "breaks_rules {reasons}" }
  @served = proposed
  @record("approved", action)
  "ok"
}

// A band that's new or edited counts the week as it would count a draft.
fn Menu.broken_newer(self, served: Served, catalog: Catalog) -> List<Text> {
  newer = List.filled_by(2, band => if catalog.limits[band] == @limits[band] {
    none
  } else {
    catalog.limits[band]
  })

  broken(as_drafted_today(served, catalog), newer)
}

// Returns the recipes that fit in place of this one, or why the question is refused.
fn Menu.alternatives(self, id: Which, day: Spot?, catalog: Catalog) -> Text {
  if @status != "approved" {
    return if @status == "missing" { "not_found" } else { "wrong_status" }
  }

  var fitting = List<Text>()
  for other in catalog.recipes {
    if other.id == id { continue }
    var proposed = copy @served, trial = copy self
    for i, dishes in @served {
      if day is none or day == i {
        proposed[i] = dishes.map(dish => if dish.id == id { other } else { dish })
      }
    }

    if proposed == @served { return "not_on_menu" }
    if trial.serve(proposed, "replaced", catalog) == "ok" { fitting.push("r{other.id}") }
  }

  "fit {fitting.join(" ")}."
}

// The recipes on the menu that aren't as the week serves them, or aren't as they were approved.
fn Menu.changed_recipes(self, catalog: Catalog) -> List<Text> {
  catalog.recipes.filter_map(recipe => {
    is_served = @served.any(day => day.any(dish => dish.id == recipe.id))
    differs =
      (@served + @as_approved).any(day => day.any(dish => dish.id == recipe.id and dish != recipe))
    if is_served and differs { "r{recipe.id}" } else { none }
  })
}

fn Menu.record(edit self, status: Str, action: Str) {
  @status = status
  @history.push(action)
}

// Returns the text of one field in each item of a list.
fn column(reply: Reply, list: Str, field: Str) -> List<Text> {
  List.filled_by(reply.int_at("{list}.size"), i => {
    reply.json_at("{list}.{i}.{field}").trim_chars(`"`)
  })
}

fn reported(reply: Reply) -> List<Text> {
  List.filled_by(reply.int_at("violations.size"), i => {
    at = "violations.{i}"
    newer = if reply.json_at(at).contains(`"is_newer_rule":true`) { " newer" } else { "" }
    "{reply.text_at("{at}.band")} {reply.json_at("{at}.limit")}{newer}"
  })
}

fn outcome_of(reply: Reply) -> Text {
  if reply.status() is 200 | 201 { return "ok" }
  code = reply.text_at("error")
  if code == "breaks_rules" {
    "{code} {reported(reply)}"
  } else {
    replies.refusal(reply).cut(' ').1 else code
  }
}

fn body_of(changes: [Change], revision: Int) -> Text {
  sent = changes.map(change => {
    requests.change(
      day_name(change.day),
      change.remove.map(id => "r{id}"),
      change.add.map(id => "r{id}"),
    )
  })

  replacement_body(sent, revision: revision)
}

// A dietitian previews each replacement first, and has to be told what the cook then is.
fn replace(dee: TestClient, client: TestClient, menu: Str, body: Str) -> Reply {
  previewed = dee.post("{menu}/replacements/preview", body)
  real = client.post("{menu}/replacements", body)
  if real.status() == 403 { return real }
  expect previewed.status() == real.status()
  var expected = copy real.body
  if real.status() == 200 {
    revision = real.int_at("revision")
    expected = expected.replace(`"revision":` + "{revision}", `"revision":` + "{revision - 1}")
  }

  expect previewed.body == expected
  real
}

fn ask(dee: TestClient, which: Which, id: Which, day: Spot?) -> Text {
  on_day = if day is some(i) { "&day={days[i]}" } else { "" }
  reply = dee.get("{path(which)}/alternatives?remove=r{id}{on_day}")
  if reply.status() == 200 {
    "fit {replies.ids(reply, "items").join(" ")}."
  } else {
    outcome_of(reply)
  }
}

fn send(dee: TestClient, client: TestClient, menu: Str, action: Action, revision: Int) -> Reply {
  named = if is_stale(action) { revision - 1 } else { revision }
  naming = json.object().put("revision", named)
  match action {
    :draft(plan) => {
      planned = List.filled_by(2, i => {
        json.object().put("day", days[i]).put("dishes", plan[i].map(id => "r{id}")).finish()
      })

      client.put(menu, `{"days":[` + planned.join(",") + "]}")
    }
    :submit(none) => client.post("{menu}/submit", "")
    :submit(some(_)) => client.post("{menu}/submit", naming.finish())
    :approve(_) => client.post("{menu}/approve", naming.finish())
    :send_back(_) => client.post("{menu}/send-back", naming.put("comment", "No").finish())
    :swap(day, removed, added) => {
      body = json.object().put("day", days[day]).put("remove", "r{removed}").put("add", "r{added}")
      client.post("{menu}/substitutions", body.finish())
    }
    :replace(changes, _) => replace(dee, client, menu, body_of(changes, named))
    :cancel(day, _) =>
      client.post("{menu}/cancellations", naming.put("day", day_name(day)).finish())
  }
}

fn save_recipe(dee: TestClient, dish: Dish) {
  portions = if dish.doubled_for is some(band) {
    json.object().put("b{band}", 2)
  } else {
    json.object()
  }

  body = json.object()
    .put("name", "Dish")
    .put("calories", 0)
    .put("sodium_mg", dish.sodium)
    .object("portions", portions)
  expect dee.put("/recipes/r{dish.id}", body.finish()).status() is 200 | 201
}

fn set_band(dee: TestClient, band: Int, limit: Int?) -> Reply {
  max = limit else return dee.delete("/bands/b{band}")
  body = json.object()
    .put("first_grade", band)
    .put("last_grade", band)
    .object("daily_minimums", json.object())
    .put("max_calories", 0)
    .put("max_sodium_mg", max)
  dee.put("/bands/b{band}", body.finish())
}

fn expect_menu(dee: TestClient, which: Which, menu: Menu, catalog: Catalog) {
  shown = dee.get(path(which))
  expect shown.status() == if menu.status == "missing" { 404 } else { 200 }
  if menu.status == "missing" { return }
  expect shown.text_at("status") == menu.status and shown.int_at("revision") == menu.history.size
  open_days = [0, 1].filter(i => menu.serves(i))
  expect column(shown, "days", "day") == open_days.map(i => days[i])
  for i, open_day in open_days {
    day = menu.served[open_day]
    expect column(shown, "days.{i}.dishes", "id") == day.map(dish => "r{dish.id}")
    expect column(shown, "days.{i}.dishes", "sodium_mg") == day.map(dish => "{dish.sodium}.000")
  }

  expect column(shown, "bands", "rules.max_sodium_mg")
    == menu.limits.filter_map(limit => "{try limit}.000")
  newer = menu.broken_newer(menu.served, catalog).map(reason => "{reason} newer")
  expect reported(shown) == broken(menu.served, menu.limits) + newer
  expect column(dee.get("{path(which)}/history?limit=200"), "items", "action") == menu.history
  if menu.status == "approved" {
    expect shown.json_at("changed_since_approval.recipes")
      == json.encode(menu.changed_recipes(catalog))
  }
}

fn expect_menus(dee: TestClient, menus: [Menu; 3], catalog: Catalog) {
  var waiting = List<Text>(), at_oak = List<Text>()
  for which, menu in menus {
    expect_menu(dee, which, menu, catalog)
    if menu.status == "submitted" { waiting.push(mondays[which]) }
    if menu.status != "missing" and schools[which] == "oak" { at_oak.insert(0, menu.status) }
  }

  expect column(dee.get("/submissions"), "items", "week") == waiting
  expect column(dee.get("/schools/oak/menus"), "items", "status") == at_oak
}

// Takes the steps on the server and in the model. Returns a line for each action, with the status
// that it met and how it ended, and one for each change to a band and each question.
fn compare(steps: [Step]) -> List<Text> {
  (dee, cooks) = (dietitian("dee"), [cook("ann", "oak"), cook("bo", "oak-2")])
  var catalog = Catalog {}, menus = [Menu {}, Menu {}, Menu {}], lines = List<Text>()
  for dish in catalog.recipes { save_recipe(dee, dish) }
  for step in steps {
    match step {
      :act(which, caller, action) => {
        due: Caller = if action is :approve(_) | :send_back(_) { :dietitian } else { :own_cook }
        actor = if caller is :due { due } else { caller }
        own = if schools[which] == "oak" { 0 } else { 1 }
        client = match actor {
          :due | :own_cook => copy cooks[own]
          :other_cook => copy cooks[1 - own]
          :dietitian => copy dee
          :admin => admin()
        }

        met = copy menus[which].status
        reply = send(dee, client, path(which), action, menus[which].history.size)
        if is_malformed(action) {
          expect reply.status() == 400
        } else if actor != due {
          expect reply.status() == 403
        } else {
          expected = menus[which].take_action(action, catalog)
          expect outcome_of(reply) == expected
          lines.push("{met} {"{action}".cut('(').0} {expected}")
        }
      }
      :revise(id, sodium, doubled) => {
        var dish = Dish { id, sodium }
        if doubled is some(band) and catalog.limits[band] is not none { dish.doubled_for = band }
        save_recipe(dee, dish)
        catalog.recipes[id] = dish
      }
      :set_band(band, limit) => {
        (reply, expected) = (set_band(dee, band, limit), catalog.set_band(band, limit))
        named = if reply.status() == 409 { " {reply.json_at("recipes")}" } else { "" }
        expect "{reply.status()}{named}" == expected
        lines.push("set_band {expected}")
      }
      :ask(which, id, day) => {
        expected = menus[which].alternatives(id, day, catalog)
        expect ask(dee, which, id, day) == expected
        lines.push("ask {expected}")
      }
      :restart => {
        scenarios.power_loss()
        scenarios.start([])
      }
    }

    for edit menu in menus { menu.follow(catalog) }
    expect_menus(dee, menus, catalog)
  }

  lines
}

// Generated runs are short, so they start with one menu approved and another submitted.
const opening: List<Step> = [
  :act(0, :due, :draft([[0, 1], [1, 1]])),
  :act(0, :due, :submit(none)),
  :act(0, :due, :approve(false)),  // This is refused, since there are no bands yet.
  :set_band(0, 3),
  :act(0, :due, :approve(false)),
  :act(1, :due, :draft([[0, 2], [2, 1]])),
  :act(1, :due, :submit(none)),
]

test "a menu's life agrees with a plain model" (steps: Steps) with scenarios {
  set_time_limit(5m)
  with_server(() => { _ = compare(opening + steps) })
}

// Both bands' limits, and each recipe's sodium and the band that gets two servings of it.
data Setup { limits: [Limit?; 2], recipes: [(Sodium, Spot?); 3] }

// A band has to be there before a recipe gives it a portion, and can only go once none does.
fn Setup.steps(self) -> List<Step> {
  var saves = List<Step>(), removals = List<Step>()
  for band, limit in @limits {
    edit steps = if limit is none { removals } else { saves }
    steps.push(:set_band(band, limit))
  }

  for id, (sodium, doubled) in @recipes {
    stays = doubled is some(band) and @limits[band] is not none
    saves.push(:revise(id, sodium, if stays { doubled } else { none }))
  }

  saves + removals
}

// Few of those runs get as far as this, so here the catalog is drawn afresh before each swap.
test "swaps agree with the model, whatever has become of the bands and recipes" (setups: [Setup; 4])
    with scenarios {
  set_time_limit(5m)
  var steps = copy opening
  for i, setup in setups {
    // The first dish is swapped out and back, twice.
    (removed, added) = if i % 2 == 0 { (0, 2) } else { (2, 0) }
    steps += setup.steps() + [Step.act(0, :due, :swap(0, removed, added))]
  }

  with_server(() => { _ = compare(steps) })
}

test "alternatives and replacements agree with the model, whatever has become of the catalog" (
  setups: [Setup; 2],
) with scenarios {
  set_time_limit(5m)
  var steps = copy opening
  for i, setup in setups {
    // Three servings on two days are replaced, and then put back.
    (removed, added): (Id, Id) = if i == 0 { (1, 2) } else { (2, 1) }
    steps += setup.steps()
    for day in [none, some(0), some(1)] { steps.push(:ask(0, removed, day)) }
    changes = [
      Change { day: 1, remove: [removed, removed], add: [added, added] },
      Change { day: 0, remove: [removed], add: [added] },
    ]
    steps.push(:act(0, :due, :replace(changes, false)))
  }

  with_server(() => { _ = compare(steps) })
}

test "cancellations agree with the model, whatever has become of the catalog" (
  setups: [Setup; 2],
  day: Spot,
) with scenarios {
  set_time_limit(5m)

  // The swap makes the days uneven, and then the bands may change again.
  var steps = opening + setups[0].steps() + [Step.act(0, :due, :swap(0, 0, 2))] + setups[1].steps()
  for named in [day, 1 - day, day] { steps.push(:act(0, :due, :cancel(named, false))) }
  steps.push(:ask(0, 1, none))
  with_server(() => { _ = compare(steps) })
}

test "a band's removal agrees with the model, whichever recipes give it a portion" (
  doubled_for: [Spot?; 3],
) with scenarios {
  set_time_limit(5m)
  var steps = opening + [Step.set_band(1, 3)]
  for id, band in doubled_for { steps.push(:revise(id, 1, band)) }
  for band in 0..2 { steps.push(:set_band(band, none)) }
  with_server(() => { _ = compare(steps) })
}

fn random_change(edit rng: random.Rng, day: Which) -> Change {
  remove: Ids = List.filled_by(rng.below(3), _ => rng.below(3))
  add: Ids = List.filled_by(rng.below(3), _ => if rng.below(12) == 0 { 3 } else { rng.below(3) })
  Change { day, remove, add: add.filter(id => not remove.has(id)) }
}

fn random_step(edit rng: random.Rng) -> Step {
  action: Action = match rng.below(40) {
    0 => return :revise(rng.below(3), rng.below(4), none)
    1 => {
      id = rng.below(3)
      return :revise(id, rng.below(4), id % 2)
    }
    2..=3 => return :set_band(rng.below(2), none)
    4..=6 => return :set_band(rng.below(2), 2 + rng.below(5))
    7..=8 => :draft([[rng.below(3), rng.below(3)], [rng.below(3), rng.below(3)]])
    9 => :submit(none)
    10..=11 => :submit(rng.below(4) == 0)
    12..=14 => :approve(rng.below(6) == 0)
    15..=16 => :send_back(rng.below(6) == 0)
    17..=23 => :swap(rng.below(2), rng.below(3), rng.below(3))
    24..=26 =>
      return :ask(rng.below(3), rng.below(3), if rng.below(2) == 0 { none } else { rng.below(2) })
    27..=30 => :cancel(rng.below(3), rng.below(12) == 0)
    else => {
      first = rng.below(2)
      var changes: Changes = [random_change(edit rng, first)]
      if rng.below(2) == 0 {
        changes.push(random_change(edit rng, if rng.below(6) == 0 { 2 } else { 1 - first }))
      }

      :replace(changes, rng.below(12) == 0)
    }
  }

  :act(rng.below(3), if rng.below(5) == 0 { Caller.all[rng.below(5)] } else { :due }, action)
}

// Random steps seldom empty a day, or cancel the only one that keeps the average down.
const rare_refusals: List<Step> = [
  :act(0, :due, :replace([Change { day: 1, remove: [1, 1], add: [] }], false)),
  :revise(2, 3, none),
  :act(0, :due, :swap(0, 0, 2)),
  :act(0, :due, :cancel(1, false)),
]

test "a long life agrees with the model, and tries every action at every status" with scenarios {
  set_time_limit(5m)
  var rng = random.new(1), steps = opening + rare_refusals
  for i in 1..=1200 {
    steps.push(if i % 100 == 0 { :restart } else { random_step(edit rng) })
  }

  with_server(() => {
    lines = compare(steps)
    for status in ["draft", "submitted", "sent_back", "approved"] {
      for action in ["draft", "submit", "approve", "send_back", "swap", "replace", "cancel"] {
        expect lines.any(line => line.starts_with("{status} {action} "))
      }
    }

    endings = [
      "not_found",
      "stale_revision",
      "no_bands",
      "not_on_menu",
      "approve breaks_rules",
      "swap breaks_rules",
      "newer",
      "swap ok",
      "sent_back submit ok",
      "submit stale_revision",
      "approved send_back ok",
      "set_band 204",
      "set_band 409",
      "replace ok",
      "replace stale_revision",
      "replace not_on_menu",
      "replace unknown_recipe",
      "replace day_size",
      "replace breaks_rules",
      "cancel ok",
      "cancel stale_revision",
      "cancel not_on_menu",
      "cancel last_day",
      "cancel breaks_rules",
      "ask wrong_status",
      "ask not_on_menu",
      "ask fit r",
      "ask fit .",
    ]

    expect endings.filter(ending => not lines.any(line => line.contains(ending))) == []
  })
}
