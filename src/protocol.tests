import json { Tree }

fn line_for(call: Call) -> Text {
  (name, args) = match call {
    :sign_in(args) => ("sign_in", json.encode(args))
    :set_aircraft(args) => ("set_aircraft", json.encode(args))
    :get_aircraft(args) => ("get_aircraft", json.encode(args))
    :list_manuals(args) => ("list_manuals", json.encode(args))
    :begin(args) => ("begin", json.encode(args))
    :load(args) => ("load", json.encode(args))
    :index(args) => ("index", json.encode(args))
    :search(args) => ("search", json.encode(args))
    :excerpt(args) => ("excerpt", json.encode(args))
    :read_task(args) => ("read_task", json.encode(args))
    :cancel(args) => ("cancel", json.encode(args))
  }

  "\{\"id\":1,\"call\":\"{name}\",\"args\":{args}}"
}

// Returns none if the line is refused.
fn parsed(line: Tree) -> Call? {
  call = parse_envelope(line.json()).parse_call() catch _ { return none }
  call
}

// Returns the path of each field in the tree, at any depth, but only within a list's first item.
fn field_paths(tree: Tree) -> List<List<Text>> {
  var paths = List<List<Text>>()
  match tree {
    :object(fields) => for at, name in fields.names {
      paths.push([name])
      for rest in field_paths(fields.values[at]) { paths.push([name] + rest) }
    }
    :list(items) => if items.first() is some(first) {
      for rest in field_paths(first) { paths.push(["0"] + rest) }
    }
    else => {}
  }

  paths
}

test "in any call, a null is the same as leaving its field out, unless that's unknown" (
  call: Call,
) {
  line = json.parse(line_for(call)).tree()
  expect parsed(line) == call

  for names in field_paths(line) {
    path = names.map(name => name[..])
    var without = copy line, with_null = copy line, with_unknown = copy line
    expect without.remove_at(path) is not none and with_null.put_at(path, :null)
    expect parsed(with_null) == parsed(without)

    expect with_unknown.put_at(path[..path.size - 1] + ["unknown"], :null)
    expect parsed(with_unknown) is none
  }
}
