// The routes for recipes and grade bands, which everyone reads and only dietitians change.
import error
import format { Flat }
import json { Json }
import server/http { Request, Response, SignedIn }
import server/verbs { Verbs }
import ./access
import ./names { Slug }
import ./nutrition { Band, Recipe }
import ./paging { Page, Wanted }
import ./state { database }

pub fn add_routes(edit router: http.Router<Text>) {
  router.read("GET /bands", list_bands)

  // allow(mass-assignment): a dietitian sets every field
  router.write("PUT /bands/:id", save_band)
  router.write("DELETE /bands/:id", remove_band)
  router.read("GET /recipes", list_recipes)
  router.read("GET /recipes/:id", show_recipe)

  // allow(mass-assignment): a dietitian sets every field
  router.write("PUT /recipes/:id", save_recipe)
}

data BandView is Json { id: Text, band: Flat<Band> }
data BandsView is Json { items: List<BandView> }

// There's at most one band for each grade, so the list needs no pages.
fn list_bands(_: SignedIn<Text>, request: Request) -> BandsView {
  database.read(request, state => {
    BandsView {
      items: state.bands.all().map(row => BandView { id: row.key(), band: Flat(row.value()) }),
    }
  })
}

fn save_band(caller: SignedIn<Text>, request: Request, id: Slug, band: Band) -> Response {
  database.write(request, caller, (state, tx) => {
    access.permit_dietitian(state, tx.user_id)
    for other in state.bands.all() {
      if other.key() != id and other.value().shares_a_grade(band) {
        fail error.conflict("another band has one of those grades", code: "grades_overlap")
      }
    }

    status: u16 = if state.bands.has(id) { 200 } else { 201 }
    state.bands.put(id, band)
    http.json_of(status, BandView { id, band: Flat(band) })
  })
}

fn remove_band(caller: SignedIn<Text>, request: Request, id: Slug) -> Response {
  database.write(request, caller, (state, tx) => {
    access.permit_dietitian(state, tx.user_id)
    if not state.bands.has(id) { fail error.not_found() }
    state.bands.remove(id)
    http.empty(204)
  })
}

data RecipeView is Json { id: Text, recipe: Flat<Recipe> }

fn list_recipes(_: SignedIn<Text>, request: Request, wanted: Wanted) -> Page<RecipeView> {
  database.read(request, state => {
    page = state.recipes.all()
      .page(wanted.from, wanted.limit, (id, recipe) => { RecipeView { id, recipe: Flat(recipe) } })

    Page { items: page.items, next: page.next }
  })
}

fn show_recipe(_: SignedIn<Text>, id: Slug) -> RecipeView {
  RecipeView { id, recipe: Flat(error.found(database.state().recipes.get(id))) }
}

fn save_recipe(caller: SignedIn<Text>, request: Request, id: Slug, recipe: Recipe) -> Response {
  database.write(request, caller, (state, tx) => {
    access.permit_dietitian(state, tx.user_id)

    // A misspelled band would otherwise get its usual portion, with no warning.
    for band_id, _ in recipe.portions {
      if not state.bands.has(band_id) {
        fail error.with_field(
          error.new(422, "isn't a band", code: "unknown_band"),
          "portions.{band_id}",
        )
      }
    }

    status: u16 = if state.recipes.has(id) { 200 } else { 201 }
    state.recipes.put(id, recipe)
    http.json_of(status, RecipeView { id, recipe: Flat(recipe) })
  })
}
