// Times two refusals that have a problem for each of 10,000 fields, and checks their lists. Each
// field has a constraint of its own that it's at most `cap`. To time another size, give it.
import reconfig { Problem, Schema, Settings }
import /tests/helpers { at_most, numbered }

fn settings_of(names: [Text]) -> Settings<Int> {
  var schema = Schema<Int>.new()
  schema.add_immediate("cap")
  for name in names {
    schema.add_immediate(name)
    schema.add_constraint("under cap", [name, "cap"], at_most)
  }

  Settings.new(schema, Map.of(["cap"] + names, name => (name, 1)))
}

fn refuses(edit settings: Settings<Int>, values: Map<Text, Int>, expected: [Problem]) -> Bool {
  start = Clock.monotonic()
  _ = settings.request(values) catch refusal {
    text = "{refusal}"
    took = Clock.monotonic() - start
    Console.print(
      "{refusal.problems.size} problems in {took}, starting with: {refusal.problems[0]}"
    )

    if expected.size <= 10_000 and took > 1s {
      Log.line("10,000 problems have to be listed within a second")
      return false
    }

    return refusal.problems == expected and text.count("; ") == expected.size - 1
  }

  false
}

fn passes(size: Size) -> Bool {
  names = numbered("v", 1, size)
  var settings = settings_of(names)
  var lowered = copy settings.running
  lowered["cap"] = 0
  refuses(edit settings, lowered, names.map(_ => Problem.breaks("under cap")))
    and refuses(edit settings, Map.of_pairs([("cap", 0)]), names.map(name => Problem.missing(name)))
}

fn main() -> u8 {
  passed = match Env.args() {
    [] => passes(10_000)
    [number] if number.to_int() is some(size) => passes(size)
    else => {
      Log.line("usage: refusals [FIELDS]")
      false
    }
  }

  if passed { 0 } else { 1 }
}
