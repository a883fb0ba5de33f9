// The routes for recipes and grade bands, which everyone reads and only dietitians change.
import error
import format { Flat }
import json { Json }
import server/http { Request, Response, SignedIn }
import server/verbs { Verbs }
import ./access
import ./names { Slug }
import ./nutrition { Band, Recipe }
import ./paging { Page, Wanted }
import ./state { database, State }

pub fn add_routes(edit router: http.Router<Text>) {
  router.read("GET /bands", list_bands)

  // allow(mass-assignment): a dietitian sets every field
  router.write("PUT /bands/:id", save_band)
  router.write("DELETE /bands/:id", remove_band)
  router.read("GET /recipes", list_recipes)
  router.read("GET /recipes/:id", show_recipe)

  // allow(mass-assignment): a dietitian sets every field
  router.write("PUT /recipes/:id", save_recipe)
}

data BandView is Json { id: Text, band: Flat<Band> }
data BandsView is Json { items: List<BandView> }

// There's at most one band for each grade, so the list needs no pages.
fn list_bands(_: SignedIn<Text>, request: Request) -> BandsView {
  database.read(request, state => {
    BandsView {
      items: state.bands.all().map(row => BandView { id: row.key(), band: Flat(row.value()) }),
    }
  })
}

fn save_band(
  caller: SignedIn<Text>,
  request: Request,
  id: Slug,
  band: Band,
  body: http.Later<json.Doc>,
) -> Response {
  sent = field_names(body.read())
  database.write(request, caller, (state, tx) => {
    status: u16 = if state.bands.has(id) { 200 } else { 201 }
    store_band(edit state, tx.user_id, id, band, sent) catch WouldErase(erased) {
      return refuse_save(erased)
    }

    http.json_of(status, BandView { id, band: Flat(band) })
  })
}

// `sent` names the request's fields, and the others have their defaults in `band`. Fails with
// `WouldErase` if those are all that's wrong.
fn store_band(edit state: State, user_id: Str, id: Str, band: Band, sent: [Text]) {
  claim if succeeds and (old state).bands.row(id) is some(was) {
    state.bands.row(id) is some(now)
      and (sent.has("min_calories") or now.min_calories == was.min_calories)
      and (sent.has("portion") or now.portion == was.portion)
  }

  claim if fails { identical(state, old state) }

  access.permit_dietitian(state, user_id)
  for other in state.bands.all() {
    if other.key() != id and other.value().shares_a_grade(band) {
      fail error.conflict("another band has one of those grades", code: "grades_overlap")
    }
  }

  if state.bands.get(id) is some(stored) {
    var changed = List<Text>()
    if band.min_calories != stored.min_calories { changed.push("min_calories") }
    if band.portion != stored.portion { changed.push("portion") }
    check_all_sent(changed, sent)
  }

  state.bands.put(id, band)
}

// A record can't say whether a field was sent, or left to its default.
fn field_names(body: json.Doc) -> List<Text> {
  members = body.root().as_object() else panic("the body has been read as a record")
  members.map(member => Text(member.name))
}

data WouldErase { fields: List<Text> }
data WouldEraseView is Json { error: Text, message: Text, fields: List<Text> }

fn check_all_sent(changed: [Text], sent: [Text]) {
  fields = changed.filter(name => not sent.has(name))
  if not fields.is_empty() { fail WouldErase { fields: fields.sorted() } }
}

fn refuse_save(erased: WouldErase) -> Response {
  message = "send each of these fields, with its stored value to keep it, or another to replace it"
  http.json(409, json.encode(WouldEraseView {
    error: "would_erase",
    message,
    fields: erased.fields,
  }))
}

data BandInUse { recipes: List<Text> }
data BandInUseView is Json { error: Text, message: Text, recipes: List<Text> }

fn remove_band(caller: SignedIn<Text>, request: Request, id: Slug) -> Response {
  database.write(request, caller, (state, tx) => {
    remove_unused_band(edit state, tx.user_id, id) catch BandInUse(in_use) {
      return refuse_removal(in_use)
    }

    http.empty(204)
  })
}

fn refuse_removal(in_use: BandInUse) -> Response {
  message = "save each of these recipes without its portion for this band, or edit the band instead"
  http.json(409, json.encode(BandInUseView {
    error: "band_in_use",
    message,
    recipes: in_use.recipes,
  }))
}

// Fails with `BandInUse` if the recipes' portions are all that's in the way.
fn remove_unused_band(edit state: State, user_id: Str, id: Str) {
  spec before = old state
  claim if before.people.row(user_id)?.job is some(:dietitian)
      and before.bands.row(id) is not none {
    if any recipe_id: Text { gives_portion(before, recipe_id, id) } {
      fails BandInUse(_)
    } else {
      succeeds and state.bands.row(id) is none
    }
  } else {
    fails error.Error(_)
  }

  // Each recipe that's in the way is named once, in ascending order, and no other is.
  claim if fails BandInUse(in_use) {
    (every recipe_id: Text {
      in_use.recipes.has(recipe_id) == gives_portion(before, recipe_id, id)
    }) and every i in 1..in_use.recipes.size { in_use.recipes[i - 1] < in_use.recipes[i] }
  }

  // A refusal changes nothing, and a removal changes no other band, and no recipe or menu.
  claim if fails { identical(state, before) }
  claim state.bands.differs_only_at(before.bands, id)
  claim identical(state, State { ..before, bands: state.bands })

  access.permit_dietitian(state, user_id)
  if not state.bands.has(id) { fail error.not_found() }
  recipes = state.recipes.all().keys().filter(recipe_id => {
    state.recipes.get(recipe_id) is some(recipe) and recipe.portions.has(id)
  })

  if not recipes.is_empty() { fail BandInUse { recipes } }
  state.bands.remove(id)
}

spec fn gives_portion(state: State, recipe_id: Text, band_id: Str) -> Bool {
  state.recipes.row(recipe_id) is some(recipe) and recipe.portions.has(band_id)
}

pub data RecipeView { id: Text, recipe: Flat<Recipe> }
pub RecipeView is Json

fn list_recipes(_: SignedIn<Text>, request: Request, wanted: Wanted) -> Page<RecipeView> {
  database.read(request, state => {
    page = state.recipes.all()
      .page(wanted.from, wanted.limit, (id, recipe) => { RecipeView { id, recipe: Flat(recipe) } })

    Page { items: page.items, next: page.next }
  })
}

fn show_recipe(_: SignedIn<Text>, id: Slug) -> RecipeView {
  RecipeView { id, recipe: Flat(error.found(database.state().recipes.get(id))) }
}

fn save_recipe(
  caller: SignedIn<Text>,
  request: Request,
  id: Slug,
  recipe: Recipe,
  body: http.Later<json.Doc>,
) -> Response {
  sent = field_names(body.read())
  database.write(request, caller, (state, tx) => {
    status: u16 = if state.recipes.has(id) { 200 } else { 201 }
    store_recipe(edit state, tx.user_id, id, recipe, sent) catch WouldErase(erased) {
      return refuse_save(erased)
    }

    http.json_of(status, RecipeView { id, recipe: Flat(recipe) })
  })
}

// `sent` and the failures are as for `store_band`.
fn store_recipe(edit state: State, user_id: Str, id: Str, recipe: Recipe, sent: [Text]) {
  claim if succeeds and (old state).recipes.row(id) is some(was) {
    state.recipes.row(id) is some(now)
      and (sent.has("food_groups") or now.food_groups == was.food_groups)
      and (sent.has("portions") or now.portions == was.portions)
  }

  claim if fails { identical(state, old state) }

  access.permit_dietitian(state, user_id)

  // A misspelled band would otherwise get its usual portion, with no warning.
  for band_id, _ in recipe.portions {
    if not state.bands.has(band_id) {
      fail error.with_field(
        error.new(422, "isn't a band", code: "unknown_band"),
        "portions.{band_id}",
      )
    }
  }

  if state.recipes.get(id) is some(stored) {
    var changed = List<Text>()
    if recipe.food_groups != stored.food_groups { changed.push("food_groups") }
    if recipe.portions != stored.portions { changed.push("portions") }
    check_all_sent(changed, sent)
  }

  state.recipes.put(id, recipe)
}
