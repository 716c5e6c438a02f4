import keys
import server/scenarios
import ./scene { farm_body, with_dairy, with_upgrade_from }

with scenarios
with Keys, keys.KeyChecks = scene.test_keys()

test "a manager adds a farm and corrects its details" {
  with_dairy(dairy => {
    id = dairy.add_farm("Ardmore")
    corrected = `{"supplier_number":"1042","name":"Ardmór","joined_on":"2027-01-05"}`
    expect dairy.manager.put("/farms/{id}", corrected).status() == 200
    expect dairy.manager.put("/farms/99", corrected).status() == 404

    listed = dairy.driver.get("/farms")
    expect listed.int_at("items.size") == 1 and listed.text_at("items.0.name") == "Ardmór"
    expect listed.text_at("items.0.joined_on") == "2027-01-05"
  })
}

test "two farms can't have one supplier number" {
  with_dairy(dairy => {
    (_, other) = (dairy.add_farm("Ardmore"), dairy.add_farm("Bandon"))
    twin = farm_body("Ardmore", "2027-01-05")
    expect dairy.manager.post("/farms", twin).status() == 409
    expect dairy.manager.put("/farms/{other}", twin).status() == 409
  })
}

test "a mistyped date is refused" {
  with_dairy(dairy => {
    for date in ["1999-12-31", "2100-01-01", "2027-02-29", "1/2/2027"] {
      expect dairy.manager.post("/farms", farm_body("Ardmore", date)).status() == 400
    }
  })
}

fn numbered(supplier_number: Str, name: Str = "Ardmore") -> Text {
  json.object()
    .put("supplier_number", supplier_number)
    .put("name", name)
    .put("joined_on", "2026-03-01")
    .finish()
}

test "a held farm can't be entered again with a space after its number" {
  with_dairy(dairy => {
    farm = dairy.manager.post("/farms", numbered("1042")).int_at("id")
    dairy.enter_tests([scene.positive("R1", farm, "2026-06-10")])
    for number in ["1042 ", " 1042", "k1042"] {
      expect dairy.manager.post("/farms", numbered(number)).status() == 400
    }

    expect dairy.manager.post("/farms", numbered("K1042")).status() == 201
    expect dairy.manager.put("/farms/{dairy.add_farm("A")}", numbered("1042 ")).status() == 400
  })
}

test "a new and a changed supplier number are refused in the same words" {
  with_dairy(dairy => {
    (farm, body) = (dairy.add_passing_farm("A"), numbered("k1042"))
    for reply in [dairy.manager.post("/farms", body), dairy.manager.put("/farms/{farm}", body)] {
      expect reply.status() == 400
      expect reply.contains("must be 1 to 100 capital letters, digits or -/._")
    }

    expect dairy.manager.put("/farms/99", body).status() == 404
  })
}

// Some of these can't be seen, or look like another.
const characters: List<Text> = [
  "1",
  "K",
  "-",
  "/",
  ".",
  "_",
  "k",
  " ",
  "\t",
  "\u{a0}",
  "\u{200b}",
  "\u{41a}",
]

test "a new or changed supplier number is accepted just if it would do for a docket" {
  with_dairy(dairy => {
    farm = dairy.add_farm("A")
    numbers = characters.flat_map(each => ["{each}42", "4{each}2", "42{each}"])
      + ["", "9".repeat(100), "9".repeat(101)]
    for at, number in numbers {
      pickup = dairy.collect(farm, "2027-02-10T07:{at.zero_pad(2)}:00Z", 900, number)
      changed = dairy.manager.put("/farms/{farm}", numbered(number))
      expect dairy.manager.put("/farms/{farm}", numbered("A")).status() == 200
      added = dairy.manager.post("/farms", numbered(number))
      expect [pickup.status(), changed.status(), added.status()] is [201, 200, 201]
        | [400, 400, 400]
    }
  })
}

test "a number from before the upgrade can be kept, but not replaced by another like it" {
  stored: sql.Sql = "insert into farm values (default, 'old 7', 'Ardmore', '2026-03-01')"
  with_upgrade_from(:before_changes_farm, stored, () => {
    manager = scene.hire(:manager)
    renamed = manager.put("/farms/1", numbered("old 7", name: "Bandon"))
    expect renamed.text_at("name") == "Bandon" and renamed.text_at("supplier_number") == "old 7"

    statuses =
      ["old 8", "OLD7", "old 7"].map(number => manager.put("/farms/1", numbered(number)).status())
    expect statuses == [400, 200, 400]
  })
}
