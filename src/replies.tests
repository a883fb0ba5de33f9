// Short forms of the server's replies, for tests to compare.
import json
import server/scenarios { Reply }

// Returns the ids in one of a reply's lists.
pub fn ids(reply: Reply, list: Str) -> List<Text> {
  List.filled_by(reply.int_at("{list}.size"), i => reply.text_at("{list}.{i}.id"))
}

// Returns a menu's days and dishes, as in "monday: pizza apple; tuesday: burger".
pub fn served(menu: Reply) -> Text {
  List
    .filled_by(menu.int_at("days.size"), i => {
      "{menu.text_at("days.{i}.day")}: {ids(menu, "days.{i}.dishes").join(" ")}"
    })
    .join("; ")
}

// Returns a refusal's status and code, and any day that it names.
pub fn refusal(reply: Reply) -> Text {
  day = json.parse(reply.body).at("day").opt_text() catch e { panic("it isn't JSON: {e}") }
  "{reply.status()} {reply.text_at("error")} {day else ""}".trim()
}

// Returns a reply's status and violations, as in "422: newer k-5 max_sodium_mg 700 800 100". The
// numbers are the limit, the actual amount and the miss.
pub fn verdict(reply: Reply) -> Text {
  lines = List.filled_by(reply.int_at("violations.size"), i => {
    (at, shown) = ("violations.{i}", reply.json_at("violations.{i}"))
    var words = List<Text>()
    if shown.contains(`"is_newer_rule":true`) { words.push("newer") }
    for name in ["band", "rule", "day", "food_group"] {
      if shown.contains(json.quote(name)) { words.push(reply.text_at("{at}.{name}")) }
    }

    for name in ["limit", "actual", "by"] {
      words.push(reply.json_at("{at}.{name}").trim_suffix(".00000"))
    }

    words.join(" ")
  })

  "{reply.status()}: {if lines.is_empty() { "none" } else { lines.join("; ") }}"
}

// Returns a menu's revision, and its first band's average calories and sodium.
pub fn figures(menu: Reply) -> Text {
  averages = ["calories", "sodium_mg"].map(name => menu.json_at("bands.0.average_{name}"))
  "{menu.int_at("revision")}: {averages.map(amount => amount.trim_suffix(".00000")).join(" ")}"
}
