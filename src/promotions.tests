import ./product { Files }

// Returns the register that a cleanup leaves, where each variant only hides files.
fn amended(source: Str) -> Register {
  declared = register.parse(source)
  product = Product(declared, Files(), Map())
  register.parse(after_promotions(declared, product, Plan(product)).text())
}

test "an experiment leaves the register with its last variant" {
  first = amended(`
    {
      "variants": {
        "a": {"hides": ["x"]},
        "b": {"hides": ["y"]},
        "c": {"base": "b", "hides": ["z"]}
      },
      "experiments": {
        "old": {"status": "finished", "groups": ["default", "a", "b"], "winner": "a"},
        "new": {"status": "running", "groups": ["c"]}
      }
    }
    `)
  expect first.variants.keys() == ["b", "c"] and first.clearing == ["a"]
  expect first.experiments["old"] == Experiment { status: :promoted, groups: ["default", "b"] }
  expect first.experiments["new"] == Experiment { status: :running, groups: ["c"] }
  expect amended(first.text()) == first

  second = amended(first.text().replace(`"running"`, `"finished", "winner": "c"`))
  expect second == Register { experiments: Map(), clearing: ["a", "b", "c"] }
}
