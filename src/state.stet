// The stored data, and the rules that every change to it follows. Rows are kept in memory, and each
// change is synced to a log on disk before its response is sent.
import error
import server/saved_state { Tx }
import server/store
import ./names { Name, Slug }
import ./nutrition { Band, Recipe }

// The administrator's token is a setting, so they have no row in `people`.
pub const admin_id = "admin"

// A cook works at one school, and a dietitian serves them all.
pub type Job = cook(Slug) | dietitian

pub data Person { name: Name, job: Job, token_hash: Text }

pub data PersonIndexes { token_hash: store.Index<Text> }

pub PersonIndexes is store.Indexes<Text, Person> {
  fn add_keys(edit self, _id: Text, person: Person) { @token_hash.add_unique(person.token_hash) }
}

pub type State {
  pub people: store.Table<Text, Person, store.InMemory, PersonIndexes> = store.Table(),
  pub bands: store.Table<Text, Band> = store.Table(),
  pub recipes: store.Table<Text, Recipe> = store.Table(),
}

pub State is store.Tables

pub const database = saved_state.Database<State>.new()

pub State is saved_state.Stored {
  // A token may be revoked while a request that used it is still running.
  fn check_caller(self, user: saved_state.AppUser, _now: Moment) {
    if user.id != admin_id and not @people.has(user.id) {
      fail error.new(401, code: "token_revoked")
    }
  }

  // This runs after every change, whichever route made it. If a rule is broken, nothing is saved.
  fn rules(before: State, after: State, edit tx: Tx) {
    State { people, bands, recipes } = after  // A new table won't compile until it's listed here.

    by_admin = people.all_changes(before.people, (_, _, _) => tx.user_id == admin_id)
    tx.guard_rule("only the administrator adds and removes people", by_admin)

    is_dietitian = before.people.get(tx.user_id)?.job is some(:dietitian)
    by_dietitian = bands.all_changes(before.bands, (_, _, _) => is_dietitian)
      and recipes.all_changes(before.recipes, (_, _, _) => is_dietitian)
    tx.guard_rule("only a dietitian changes bands and recipes", by_dietitian)
  }
}
