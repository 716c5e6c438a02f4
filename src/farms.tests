import keys
import server/scenarios
import ./scene { farm_body, with_dairy }

with scenarios
with Keys, keys.KeyChecks = scene.test_keys()

test "a manager adds a farm and corrects its details" {
  with_dairy(dairy => {
    id = dairy.add_farm("Ardmore")
    corrected = farm_body("Ardmór", "2027-01-05")
    expect dairy.manager.put("/farms/{id}", corrected).status() == 200
    expect dairy.manager.put("/farms/99", corrected).status() == 404

    listed = dairy.driver.get("/farms")
    expect listed.int_at("items.size") == 1 and listed.text_at("items.0.name") == "Ardmór"
    expect listed.text_at("items.0.joined_on") == "2027-01-05"
  })
}

test "two farms can't have one supplier number" {
  with_dairy(dairy => {
    (_, other) = (dairy.add_farm("Ardmore"), dairy.add_farm("Bandon"))
    twin = farm_body("Ardmore", "2027-01-05")
    expect dairy.manager.post("/farms", twin).status() == 409
    expect dairy.manager.put("/farms/{other}", twin).status() == 409
  })
}

test "a mistyped date is refused" {
  with_dairy(dairy => {
    for date in ["1999-12-31", "2100-01-01", "2027-02-29", "1/2/2027"] {
      expect dairy.manager.post("/farms", farm_body("Ardmore", date)).status() == 400
    }
  })
}

fn numbered(supplier_number: Str, name: Str = "Ardmore") -> Text {
  json.object()
    .put("supplier_number", supplier_number)
    .put("name", name)
    .put("joined_on", "2026-03-01")
    .finish()
}

test "a held farm can't be entered again with a space after its number" {
  with_dairy(dairy => {
    farm = dairy.manager.post("/farms", numbered("1042")).int_at("id")
    dairy.enter_tests([scene.positive("R1", farm, "2026-06-10")])
    for number in ["1042 ", " 1042", "k1042"] {
      expect dairy.manager.post("/farms", numbered(number)).status() == 400
    }

    expect dairy.manager.post("/farms", numbered("K1042")).status() == 201
    expect dairy.manager.put("/farms/{dairy.add_farm("A")}", numbered("1042 ")).status() == 400
  })
}
