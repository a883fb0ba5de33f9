// The limits on a request's body.
import json
import server/scenarios
import ./district { with_server }
import ./replies { refusal }
import ./requests { change, replacement_body, week }
import ./two_days { plain_dish, with_two_days }

with scenarios

test "a body may have 65,536 bytes" {
  with_server(() => {
    (dee, _) = with_two_days()
    soup = json.encode(plain_dish(650))
    expect refusal(dee.put("/recipes/soup", soup.pad_end(65_537))) == "413 too_large"
    expect dee.put("/recipes/soup", soup.pad_end(65_536)).status() == 201
  })
}

test "the body of a replacement or its preview may have 131,072 bytes" {
  with_server(() => {
    (_, ann) = with_two_days()
    burger = replacement_body([change("monday", ["tacos"], ["burger"])])
    for path in ["{week}/replacements/preview", "{week}/replacements"] {
      expect refusal(ann.post(path, burger.pad_end(131_073))) == "413 too_large"
      expect ann.post(path, burger.pad_end(131_072)).status() == 200
    }
  })
}
