// A server that reloads its settings three times, and then restarts what it has to.
import reconfig { Plan, Schema, Settings }

type Value = number(Int) | word(Text)

fn is_port(values: [Value]) -> Bool { values is [:number(port)] and 1 <= port <= 65_535 }

fn at_most(values: [Value]) -> Bool { values is [:number(low), :number(high)] and low <= high }

fn server_schema() -> Schema<Value> {
  var schema = Schema<Value>.new()
  schema.add_immediate("log_level")
  schema.add_immediate("workers")
  schema.add_fixed("port", ["listener"])
  schema.add_fixed("connections", ["database pool"])
  schema.add_constraint("the port is from 1 to 65535", ["port"], is_port)
  schema.add_constraint("each worker has a connection", ["workers", "connections"], at_most)
  schema
}

// A real server would read these from its configuration file.
fn config(log_level: Str, workers: Int, port: Int, connections: Int) -> Map<Text, Value> {
  Map.of_pairs([
    ("log_level", :word(log_level)),
    ("workers", :number(workers)),
    ("port", :number(port)),
    ("connections", :number(connections)),
  ])
}

fn reload(edit settings: Settings<Value>, values: Map<Text, Value>) {
  plan = settings.request(values) catch problem {
    Console.print("  refused: {problem}")
    return
  }

  show(plan)
}

fn show(plan: Plan<Value>) {
  for name in plan.changed { Console.print("  {name} is now {plan.running[name]}") }
  for name, pending in plan.pending {
    why = match pending.reason {
      :needs_restart(_) => "it's fixed until a restart"
      :clashes(constraints) | :undecided(constraints) => "it would break: {constraints.join(", ")}"
    }

    Console.print("  {name} waits to be {pending.value}, since {why}")
  }

  if not plan.restarts.is_empty() { Console.print("  to restart: {plan.restarts.join(", ")}") }
}

fn main() {
  var settings = Settings.new(server_schema(), config("info", 4, 80, 8))

  Console.print("Change everything:")
  reload(edit settings, config("debug", 16, 8080, 32))

  Console.print("Mistype the port:")
  reload(edit settings, config("info", 16, 80_800, 32))

  Console.print("Go back to the running port:")
  reload(edit settings, config("debug", 16, 80, 32))

  Console.print("Restart:")
  show(settings.restart(settings.restarts()))
}
