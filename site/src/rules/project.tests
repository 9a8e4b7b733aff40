import ./example { example_project }

test "a project reads back as it was written" {
  expect read_project(json.encode(example_project())) == example_project()
}

test "text that breaks a rule is refused" {
  text = json.encode(example_project())
  (sound, damaged) = each(
    (`"budget":120000.00`, `"budget":1000`),
    (`"money":2250.00`, `"money":4501`),
    (`"price":450.00`, `"price":0`),
    (`"percent":30.0`, `"percent":130`),
    (`"id":7`, `"id":6`),
    (`"next_id":15`, `"next_id":14`),
  )
  expect text.contains(sound)
  expect read_project(text.replace(sound, damaged)) is none
}

test "removing a use removes its quotes, and frees their money" {
  var project = example_project()
  project.remove_use(project.office.uses[0].id)
  expect project.office.uses.size == 4
  expect project.plan.measures.map(measure => measure.quote.name)
    == ["LED lighting", "Electric water heater", "Electric cars", "Solar panels"]
  expect project.plan.unassigned() == 87_300
}

test "saving under a name that's taken replaces that plan" {
  var project = example_project()
  project.saved_plans.clear()
  project.save_plan("Board’s pick")
  project.slide(project.plan.measures[0].id, 0)
  project.save_plan(" board’s PICK")
  expect project.saved_plans.map(saved => saved.orders.size) == [4]
}
