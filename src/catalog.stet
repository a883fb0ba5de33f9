// The routes for recipes and grade bands, which everyone reads and only dietitians change.
import error
import format { Flat }
import json
import server/http { Request, Response, SignedIn }
import server/verbs { Verbs }
import ./catalog_changes { BandInUse, WouldErase, remove_unused_band, store_band, store_recipe }
import ./catalog_views { BandView, BandsView, RecipeView }
import ./names { Slug }
import ./nutrition { Band, Recipe }
import ./paging { Page, Wanted }
import ./state { database }

pub fn add_routes(edit router: http.Router<Text>) {
  router.read("GET /bands", list_bands)

  // allow(mass-assignment): a dietitian sets every field
  router.write("PUT /bands/:id", save_band)
  router.write("DELETE /bands/:id", remove_band)
  router.read("GET /recipes", list_recipes)
  router.read("GET /recipes/:id", show_recipe)

  // allow(mass-assignment): a dietitian sets every field
  router.write("PUT /recipes/:id", save_recipe)
}

// There's at most one band for each grade, so the list needs no pages.
fn list_bands(_: SignedIn<Text>, request: Request) -> BandsView {
  database.read(request, state => {
    BandsView {
      items: state.bands.all().map(row => BandView { id: row.key(), band: Flat(row.value()) }),
    }
  })
}

fn save_band(
  caller: SignedIn<Text>,
  request: Request,
  id: Slug,
  band: Band,
  body: http.Later<json.Doc>,
) -> Response {
  sent = field_names(body.read())
  database.write(request, caller, (state, tx) => {
    status: u16 = if state.bands.has(id) { 200 } else { 201 }
    store_band(edit state, tx.user_id, id, band, sent) catch WouldErase(erased) {
      return refuse_save(erased)
    }

    http.json_of(status, BandView { id, band: Flat(band) })
  })
}

fn remove_band(caller: SignedIn<Text>, request: Request, id: Slug) -> Response {
  database.write(request, caller, (state, tx) => {
    remove_unused_band(edit state, tx.user_id, id) catch BandInUse(in_use) {
      return refuse_removal(in_use)
    }

    http.empty(204)
  })
}

fn list_recipes(_: SignedIn<Text>, request: Request, wanted: Wanted) -> Page<RecipeView> {
  database.read(request, state => {
    page = state.recipes.all()
      .page(wanted.from, wanted.limit, (id, recipe) => { RecipeView { id, recipe: Flat(recipe) } })

    Page { items: page.items, next: page.next }
  })
}

fn show_recipe(_: SignedIn<Text>, id: Slug) -> RecipeView {
  RecipeView { id, recipe: Flat(error.found(database.state().recipes.get(id))) }
}

fn save_recipe(
  caller: SignedIn<Text>,
  request: Request,
  id: Slug,
  recipe: Recipe,
  body: http.Later<json.Doc>,
) -> Response {
  sent = field_names(body.read())
  database.write(request, caller, (state, tx) => {
    status: u16 = if state.recipes.has(id) { 200 } else { 201 }
    store_recipe(edit state, tx.user_id, id, recipe, sent) catch WouldErase(erased) {
      return refuse_save(erased)
    }

    http.json_of(status, RecipeView { id, recipe: Flat(recipe) })
  })
}

// A record can't say whether a field was sent, or left to its default.
fn field_names(body: json.Doc) -> List<Text> {
  members = body.root().as_object() else panic("the body has been read as a record")
  members.map(member => Text(member.name))
}

fn refuse_save(erased: WouldErase) -> Response {
  http.json(409, json.encode(catalog_views.would_erase_view(erased)))
}

fn refuse_removal(in_use: BandInUse) -> Response {
  http.json(409, json.encode(catalog_views.band_in_use_view(in_use)))
}
