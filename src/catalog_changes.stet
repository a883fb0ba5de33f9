// The three changes that dietitians make to bands and recipes. The claims say that a save erases no
// field that it leaves out, and just when a band is removed.
import error
import ./access
import ./nutrition { Band, Recipe }
import ./state { State }

// The fields that a save left out, and would have put back to their defaults.
pub data WouldErase { fields: List<Text> }

// The recipes that give a band a portion.
pub data BandInUse { recipes: List<Text> }

// `sent` names the request's fields, and the others have their defaults in `band`. Fails with
// `WouldErase` if those are all that's wrong.
pub fn store_band(edit state: State, user_id: Str, id: Str, band: Band, sent: [Text]) {
  claim if succeeds and (old state).bands.row(id) is some(was) {
    state.bands.row(id) is some(now)
      and (sent.has("min_calories") or now.min_calories == was.min_calories)
      and (sent.has("portion") or now.portion == was.portion)
  }

  claim if fails { identical(state, old state) }

  access.permit_dietitian(state, user_id)
  for other in state.bands.all() {
    if other.key() != id and other.value().shares_a_grade(band) {
      fail error.conflict("another band has one of those grades", code: "grades_overlap")
    }
  }

  if state.bands.get(id) is some(stored) {
    var changed = List<Text>()
    if band.min_calories != stored.min_calories { changed.push("min_calories") }
    if band.portion != stored.portion { changed.push("portion") }
    check_all_sent(changed, sent)
  }

  state.bands.put(id, band)
}

// `sent` and the failures are as for `store_band`.
pub fn store_recipe(edit state: State, user_id: Str, id: Str, recipe: Recipe, sent: [Text]) {
  claim if succeeds and (old state).recipes.row(id) is some(was) {
    state.recipes.row(id) is some(now)
      and (sent.has("food_groups") or now.food_groups == was.food_groups)
      and (sent.has("portions") or now.portions == was.portions)
  }

  claim if fails { identical(state, old state) }

  access.permit_dietitian(state, user_id)

  // A misspelled band would otherwise get its usual portion, with no warning.
  for band_id, _ in recipe.portions {
    if not state.bands.has(band_id) {
      fail error.with_field(
        error.new(422, "isn't a band", code: "unknown_band"),
        "portions.{band_id}",
      )
    }
  }

  if state.recipes.get(id) is some(stored) {
    var changed = List<Text>()
    if recipe.food_groups != stored.food_groups { changed.push("food_groups") }
    if recipe.portions != stored.portions { changed.push("portions") }
    check_all_sent(changed, sent)
  }

  state.recipes.put(id, recipe)
}

fn check_all_sent(changed: [Text], sent: [Text]) {
  fields = changed.filter(name => not sent.has(name))
  if not fields.is_empty() { fail WouldErase { fields: fields.sorted() } }
}

// Fails with `BandInUse` if the recipes' portions are all that's in the way.
pub fn remove_unused_band(edit state: State, user_id: Str, id: Str) {
  spec before = old state
  claim if before.people.row(user_id)?.job is some(:dietitian)
      and before.bands.row(id) is not none {
    if any recipe_id: Text { gives_portion(before, recipe_id, id) } {
      fails BandInUse(_)
    } else {
      succeeds and state.bands.row(id) is none
    }
  } else {
    fails error.Error(_)
  }

  // Each recipe that's in the way is named once, in ascending order, and no other is.
  claim if fails BandInUse(in_use) {
    (every recipe_id: Text {
      in_use.recipes.has(recipe_id) == gives_portion(before, recipe_id, id)
    }) and every i in 1..in_use.recipes.size { in_use.recipes[i - 1] < in_use.recipes[i] }
  }

  // A refusal changes nothing, and a removal changes no other band, and no recipe or menu.
  claim if fails { identical(state, before) }
  claim state.bands.differs_only_at(before.bands, id)
  claim identical(state, State { ..before, bands: state.bands })

  access.permit_dietitian(state, user_id)
  if not state.bands.has(id) { fail error.not_found() }
  recipes = state.recipes.all().keys().filter(recipe_id => {
    state.recipes.get(recipe_id) is some(recipe) and recipe.portions.has(id)
  })

  if not recipes.is_empty() { fail BandInUse { recipes } }
  state.bands.remove(id)
}

spec fn gives_portion(state: State, recipe_id: Text, band_id: Str) -> Bool {
  state.recipes.row(recipe_id) is some(recipe) and recipe.portions.has(band_id)
}
