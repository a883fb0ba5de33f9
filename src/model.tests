// Compares the server with a plain model of the spec, as cooks swap dishes and dietitians edit
// recipes. The model calls none of the program's code, and counts in whole numbers.
import json
import random
import server/scenarios { Reply, TestClient }
import ./district { cook, dietitian, with_server }
import ./requests { approve, substitute, week }

type Small = Int where 0 <= it <= 4
type Which = Int where 0 <= it <= 2
type Spot = Int where 0 <= it <= 1

// Calories and sodium are in hundreds. `double` gives the band "old" 2 servings instead of 3.
data Figures { calories: Small, sodium: Small, groups: [Small; 5], double: Bool }

type Step = swap(Which, Spot, Which) | revise(Which, Figures)
type Steps = List<Step> where it.size <= 30

const days: List<Text> = ["monday", "wednesday", "friday"]
const groups: List<Text> = ["fruit", "vegetables", "grains", "protein", "milk"]

// Every food group has the same minimum.
data Limits {
  id: Text,
  portion: Int,
  minimum: Int,
  min_calories: Int,
  max_calories: Int,
  sodium: Int,
}

const bands: List<Limits> = [
  Limits { id: "old", portion: 3, minimum: 5, min_calories: 900, max_calories: 1500, sodium: 1300 },
  Limits { id: "young", portion: 1, minimum: 2, min_calories: 300, max_calories: 450, sodium: 500 },
]

// Each day's two dishes, as a recipe's number and the figures that it had when it was added.
type Served = List<List<(Int, Figures)>>

fn total(day: [(Int, Figures)], band: Limits, figure: fn(Figures) -> Int) -> Int {
  var sum = 0
  for (_, figures) in day {
    sum += figure(figures) * if figures.double and band.id == "old" { 2 } else { band.portion }
  }

  sum
}

// Returns a line for each broken rule, which ends with the size of the miss.
fn broken_rules(served: Served) -> List<Text> {
  var lines = List<Text>()
  for band in bands {
    var calories = 0, sodium = 0
    for i, day in served {
      calories += 100 * total(day, band, figures => figures.calories)
      sodium += 100 * total(day, band, figures => figures.sodium)
      for g, group in groups {
        short = band.minimum - total(day, band, figures => figures.groups[g])
        if short > 0 { lines.push("{band.id} {days[i]} {group} {short}.00000") }
      }
    }

    for (rule, miss) in [
      ("min_calories", 3 * band.min_calories - calories),
      ("max_calories", calories - 3 * band.max_calories),
      ("max_sodium_mg", sodium - 3 * band.sodium),
    ] {
      thirds = ["00000", "33334", "66667"]
      if miss > 0 { lines.push("{band.id} {rule} {miss / 3}.{thirds[miss % 3]}") }
    }
  }

  lines
}

fn reported_rules(reply: Reply) -> List<Text> {
  List.filled_by(reply.int_at("violations.size"), i => {
    at = "violations.{i}"
    var rule = reply.text_at("{at}.rule")
    if rule == "daily_minimums" {
      rule = "{reply.text_at("{at}.day")} {reply.text_at("{at}.food_group")}"
    }

    "{reply.text_at("{at}.band")} {rule} {reply.json_at("{at}.by")}"
  })
}

fn save_recipe(dee: TestClient, number: Int, figures: Figures) {
  body = json.object()
    .put("name", "Dish")
    .put("calories", 100 * figures.calories)
    .put("sodium_mg", 100 * figures.sodium)
    .put("food_groups", Map.of_pairs(List.filled_by(5, g => (groups[g], Int(figures.groups[g])))))
    .object("portions", json.object().put("old", if figures.double { 2 } else { 3 }))
  expect dee.put("/recipes/r{number}", body.finish()).status() is 200 | 201
}

fn save_band(dee: TestClient, grade: Int, band: Limits) {
  body = json.object()
    .put("first_grade", grade)
    .put("last_grade", grade)
    .put("portion", band.portion)
    .put("daily_minimums", Map.of(groups, group => (group, band.minimum)))
    .put("min_calories", band.min_calories)
    .put("max_calories", band.max_calories)
    .put("max_sodium_mg", band.sodium)
  expect dee.put("/bands/{band.id}", body.finish()).status() == 201
}

// Takes the steps on the server and in the model, and returns how each swap ended.
fn compare(first: [Figures; 3], steps: [Step]) -> List<Text> {
  (dee, ann) = (dietitian("dee"), cook("ann", "oak"))
  plain = Figures { calories: 2, sodium: 2, groups: [2; 5], double: false }
  for grade, band in bands { save_band(dee, grade, band) }
  for number in 0..2 { save_recipe(dee, number, plain) }
  planned = days.map(day => `{"day":"` + day + `","dishes":["r0","r1"]}`)
  expect ann.put(week, `{"days":[` + planned.join(",") + "]}").status() == 201
  expect approve(dee, ann.post("{week}/submit", "").int_at("revision")).status() == 200

  var outcomes = List<Text>()
  var recipes = first, served: Served = List.filled(3, [(0, plain), (1, plain)])
  for number, figures in recipes { save_recipe(dee, number, figures) }
  for step in steps {
    match step {
      :revise(number, figures) => {
        recipes[number] = figures
        save_recipe(dee, number, figures)
      }
      :swap(day, spot, added) => {
        removed = served[day][spot].0
        reply = substitute(ann, days[day], "r{removed}", "r{added}")
        var proposed = copy served
        proposed[day][if served[day][0].0 == removed { 0 } else { 1 }] = (added, recipes[added])
        if added == removed {
          expect reply.status() == 400
        } else {
          expected = broken_rules(proposed)
          expect reported_rules(reply) == expected
          expect reply.status() == if expected.is_empty() { 200 } else { 422 }
          outcomes.push(if expected.is_empty() { "accepted" } else { expected.join("\n") })
          if expected.is_empty() { served = proposed }
        }
      }
    }
  }

  shown = ann.get(week)
  for i, day in served {
    for j, (number, figures) in day {
      expect shown.text_at("days.{i}.dishes.{j}.id") == "r{number}"
      expect shown.json_at("days.{i}.dishes.{j}.sodium_mg") == "{100 * figures.sodium}.000"
    }
  }

  outcomes
}

test "substitutions agree with a plain model" (first: [Figures; 3], steps: Steps) with scenarios {
  set_time_limit(5m)
  with_server(() => { _ = compare(first, steps) })
}

fn random_figures(edit rng: random.Rng) -> Figures {
  var figures = Figures {
    calories: rng.below(5),
    sodium: rng.below(5),
    groups: [0; 5],
    double: rng.below(2) == 0,
  }

  for g in 0..5 { figures.groups[g] = rng.below(4) }
  figures
}

// Generated runs are short, and some rules only break after several swaps.
test "a long run agrees with the model, and breaks every kind of rule" with scenarios {
  set_time_limit(5m)
  var rng = random.new(1), steps = List<Step>()
  for _ in 0..300 {
    steps.push(:revise(rng.below(3), random_figures(edit rng)))
    steps.push(:swap(rng.below(3), rng.below(2), rng.below(3)))
  }

  first = [random_figures(edit rng); 3]
  with_server(() => {
    outcomes = compare(first, steps)
    for word in groups + ["accepted", "min_calories", "max_calories", "max_sodium_mg"] {
      expect outcomes.any(outcome => outcome.contains(word))
    }
  })
}
