// Finds the forms that a file may use by trying many, to test that the hints list just those.
import unicode
import server/scenarios
import ./commands { expect_refusal }
import ./wireframe

const readme: Str = embed "../README.md"

// Any setting or size that has been explained is among these, and so is each single letter.
fn possible_keys() -> List<Text> {
  words = unicode.split_where(readme, c => c is not 'a'..='z').map(word => "{word}")
  letters = List.filled_by(26, at => "{Char(u8(Int('a') + at))}")
  Set.of(words + letters).keys().filter(key => not key.is_empty())
}

// The message for a file with one box, or none if it's accepted.
fn refusal(setting: Str, label: Str, edge: Str = "~", side: Str = "|") -> Text? {
  border = "+{edge.repeat(label.size)}+"
  _ = wireframe.parse(
    "layout a 1 {setting}\n{border}\n{side}{label}{side}\n{border}"
  ) catch mistake {
    return mistake.message
  }

  none
}

test "the hint for a heading lists just the settings that are accepted" {
  hint = refusal("unknown=5", "a h=5") else panic("there's no such setting")
  for key in possible_keys() {
    expect (key, hint.contains("[{key}=N]")) == (key, refusal("{key}=5", "a h=5") is none)
  }
}

fn is_size(word: Str) -> Bool {
  ["a {word}", "a {word} h=5"].any(label => {
    [("~", "|"), ("-", "|"), ("~", ":")].any(
      ((edge, side)) => refusal("", label, edge, side) is none
    )
  })
}

test "the hint for a size lists just the sizes that are accepted, and a shape" {
  hint = refusal("", "a unknown=5") else panic("there's no such size")
  listed = hint.words().map(word => word.trim_suffix(","))
  for key in possible_keys() {
    for form in ["{key}=", "{key}>=", "{key}<="] {
      expect (form, listed.has("{form}N")) == (form, is_size("{form}5"))
    }
  }

  expect listed.any(word => word.has(':') and is_size(word))
}

test "the hint for a heading has max" with scenarios {
  source = """
    layout phone 320 mx=400
    +~~~~~~~~~~~~+
    | lead h=240 |
    +~~~~~~~~~~~~+
    """
  expect_refusal(source, "stdin:1: expected 'layout NAME WIDTH [gap=N] [margin=N] [max=N]'")
}

test "the hint for a size has maximums and shapes" with scenarios {
  source = """
    layout phone 320
    +~~~~~~~~~~~~+
    | lead h<=5  |
    +~~~~~~~~~~~~+
    """
  hint = "write w=N, w>=N, w<=N, h=N or h>=N, or a shape such as h=16:9"
  expect_refusal(source, "stdin:3: 'h<=5' isn't a size: {hint}")
}
