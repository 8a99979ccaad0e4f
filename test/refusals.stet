// Times two refusals that have a problem for each of 10,000 fields, and checks their lists. Each
// field has a constraint of its own that it's at most `cap`. To time another size, give it.
import reconfig { Problem, Schema, Settings }
import /tests/helpers { at_most, numbered }
import ./timing { check, timed }

fn settings_of(names: [Text]) -> Settings<Int> {
  var schema = Schema<Int>.new()
  schema.add_immediate("cap")
  for name in names {
    schema.add_immediate(name)
    schema.add_constraint("under cap", [name, "cap"], at_most)
  }

  Settings.new(schema, Map.of(["cap"] + names, name => (name, 1)))
}

// Returns the problems with a request and their text, or none if it's accepted.
fn refuse(edit settings: Settings<Int>, values: Map<Text, Int>) -> (List<Problem>, Text)? {
  _ = settings.request(values) catch refusal {
    text = "{refusal}"
    return (refusal.problems, text)
  }

  none
}

fn time_refusal(edit settings: Settings<Int>, values: Map<Text, Int>, expected: [Problem]) {
  what = "{expected.size} problems, such as that {expected[0]}"
  limit: Duration? = if expected.size <= 10_000 { 1s } else { none }
  (problems, text) =
    timed(what, limit, () => refuse(edit settings, values)) else fail timing.Failure.wrong_answer
  check(problems == expected and text.count("; ") == expected.size - 1)
}

fn time_refusals(size: Size) {
  names = numbered("v", 1, size)
  var settings = settings_of(names)
  var lowered = copy settings.running
  lowered["cap"] = 0
  time_refusal(edit settings, lowered, names.map(_ => Problem.breaks("under cap")))
  time_refusal(edit settings, Map.of_pairs([("cap", 0)]), names.map(name => Problem.missing(name)))
}

fn main() -> u8 {
  match Env.args() {
    [] => time_refusals(10_000)
    [number] if number.to_int() is some(size) => time_refusals(size)
    else => {
      Log.line("usage: refusals [FIELDS]")
      return 1
    }
  }

  0
}
