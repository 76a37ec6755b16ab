fn problem(variants: Str, experiment: Str = `"status": "running", "groups": ["default"]`) -> Text {
  source = "\{\"variants\": \{{variants}}, \"experiments\": \{\"e\": \{{experiment}}}}"
  _ = parse(source) catch e { return e.message }
  "accepted"
}

test "a register reads back as it was written" {
  source = """
    \{
      "variants": \{
        "short": \{},
        "bold": \{
          "base": "short",
          "hides": [
            "img/banner.svg"
          ]
        }
      },
      "experiments": \{
        "copy": \{
          "status": "finished",
          "groups": [
            "default",
            "bold"
          ],
          "winner": "bold"
        }
      }
    }

    """
  expect parse(source).text() == source
}

test "any names and paths can be written and read back" (
  name: Text,
  path: Text,
  hides: List<Text>,
  sha256: Digest,
) {
  old_copies = Map.of_pairs([(path, OldCopy { sha256, replaced_by: name })])
  written = Register {
    variants: Map.of_pairs([(name, Variant { base: path, hides, old_copies })]),
    experiments: Map.of_pairs([
      (
        name,
        Experiment {
          status: :finished,
          groups: [name],
          scope: hides,
          winner: name,
          leave_out: [path],
          overtaken: Map.of_pairs([(path, name)]),
          old_copies,
          restore: Map.of_pairs([(path, sha256)]),
          writing: [path],
        },
      ),
    ]),
    clearing: [path],
  }

  expect json.decode_strict<Register>(written.text()) == written
}

test "bases come before the variants that are built on them" {
  register = parse(
    `{"variants": {"c": {"base": "b"}, "d": {}, "b": {"base": "a"}, "a": {}}, "experiments": {}}`
  )
  expect register.bases_first() == ["a", "b", "c", "d"]
}

test "a variant has to be built on another, and not in a circle" {
  expect problem(`"a": {"base": "b"}, "b": {}`) == "accepted"
  expect problem(`"a": {"base": "b"}`) == `variant "a" is built on "b", which isn't a variant`
  expect problem(`"a": {"base": "a"}`) == `variant "a" is built on itself`
  expect problem(`"c": {"base": "a"}, "a": {"base": "b"}, "b": {"base": "a"}`)
    == `variant "a" is built on itself`
}

test "a name or a path can't lead out of its folder" {
  name = each("", ".", "..", "../default", "a/", "/a")
  expect problem("\"{name}\": \{}") == "variant \"{name}\" needs a name that one folder can have"
  expect problem("\"a\": \{\"hides\": [\"{name}\"]}")
    == "variant \"a\" hides \"{name}\", which isn't a path such as signup/title.txt"
}

test "no variant is called default" {
  expect problem(`"default": {}`)
    == `variant "default" has the name that stands for the default assets`
}

test "a misspelled or repeated name is refused" {
  expect problem(`"a": {"bsae": "b"}, "b": {}`).contains("bsae")
  expect problem(`"a": {"base": "b"}, "b": {}, "a": {}`) != "accepted"
  expect problem("", `"status": "runing", "groups": ["default"]`).contains("status")
}

test "an experiment's groups and winner have to make sense" {
  digest = "A".repeat(43) + "="
  note = `{"sha256": "DIGEST", "replaced_by": "gone"}`.replace("DIGEST", digest)
  (experiment, expected) = each(
    (`"status": "running", "groups": []`, "has no groups"),
    (`"status": "running", "groups": ["x"]`, `has the group "x", which isn't a variant`),
    (`"status": "running", "groups": ["a"], "winner": "a"`, `has a winner, but isn't "finished"`),
    (
      `"status": "running", "groups": ["a"], "leave_out": ["x"]`,
      `leaves out paths, but isn't "finished"`,
    ),
    (
      `"status": "running", "groups": ["a"], "restore": {"x": "DIGEST"}`.replace("DIGEST", digest),
      `has "restore", but isn't "finished"`,
    ),
    (
      `"status": "promoted", "groups": ["a"], "old_copies": {"x": NOTE}`.replace("NOTE", note),
      `has "old_copies", but isn't "finished"`,
    ),
    (
      `"status": "running", "groups": ["a"], "promoting": true`,
      `is being promoted, but isn't "finished"`,
    ),
    (
      `"status": "running", "groups": ["a"], "writing": ["x"]`,
      `is being promoted, but isn't "finished"`,
    ),
    (
      `"status": "finished", "groups": ["a"]`,
      `is finished, but has no winner ("default" if none won)`,
    ),
    (
      `"status": "finished", "groups": ["a"], "winner": "b"`,
      `has the winner "b", which isn't one of its groups`,
    ),
  )
  expect problem(`"a": {}, "b": {}`, experiment) == "experiment \"e\" {expected}"
}

test "only a retired variant's folder can be due for removal" {
  name = each("a", "", "..", "../default")
  source = `{"variants": {"a": {}}, "experiments": {}, "clearing": ["NAME"]}`.replace("NAME", name)
  expect parse(source) fails Invalid {
    message: "\"clearing\" has \"{name}\", which isn't a retired variant",
  }
}

test "an experiment that's running or finished can be overtaken, even by one that's gone" {
  overtaken = `"groups": ["default"], "overtaken": {"img/a": "gone"}, "status": `
  expect problem("", overtaken + `"running"`) == "accepted"
  expect problem("", overtaken + `"finished", "winner": "default"`) == "accepted"
  expect problem("", overtaken + `"promoted"`)
    == `experiment "e" is overtaken, but is already "promoted"`

  path = each("", ".", "..", "../default", "a/", "/a")
  expect problem("", overtaken.replace("img/a", path) + `"running"`)
    == "experiment \"e\" is overtaken at \"{path}\", which isn't a path such as signup/title.txt"
}

test "a running or finished experiment can have a scope, which lists one or more valid paths" {
  status = each(`"running"`, `"finished", "winner": "default"`)
  scoped = `"groups": ["default"], "scope": SCOPE, "status": ` + status
  expect problem("", scoped.replace("SCOPE", `["img", "img/a", "img"]`)) == "accepted"
  expect problem("", scoped.replace("SCOPE", "null")) == "accepted"
  expect problem("", scoped.replace("SCOPE", "[]")) == `experiment "e" has an empty scope`
  expect problem("", scoped.replace("SCOPE", `"img"`)).contains("scope")

  path = each("", ".", "..", "../default", "a/", "/a", "a//b")
  expect problem("", scoped.replace("SCOPE", "[\"img\", \"{path}\"]"))
    == "experiment \"e\" has \"{path}\" in its scope, which isn't a path such as signup/title.txt"
}

test "a promoted experiment can't have a scope" {
  expect problem("", `"status": "promoted", "groups": ["default"], "scope": ["img"]`)
    == `experiment "e" has a scope, but is already "promoted"`
}
