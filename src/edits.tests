// Changes a sample plan by naming the field to change:
//
//     plan_of(merge, [set("groups.Amal.size", 1), new_prayer("08:10", "08:20")])
//
// A path has the names of fields, with dots between them. In a list, it has an entry's `name`.

import json { Json, Tree }
import ./plan { Plan }
import ./plan_file

pub type Edit = put(path: Text, value: Tree) | append(list: Text, entry: Tree) | drop(path: Text)

// Gives a field this value, whether or not it had one.
pub fn set<T: Json>(path: Str, value: T) -> Edit { set_json(path, json.encode(value)) }

// The same, for a value that has to be written in just this way, or that's of the wrong kind.
pub fn set_json(path: Str, text: Str) -> Edit { :put(path, tree_of(text)) }

pub fn remove(path: Str) -> Edit { :drop(path) }

// Clears the way for a test's own groups.
pub const no_groups: Edit = set_json("groups", "[]")

pub fn new_walkway(name: Str, from: Str, to: Str, length_m: Int, width_m: Int) -> Edit {
  new_entry(
    "walkways",
    "'name': '{name}', 'from': '{from}', 'to': '{to}', 'length_m': {length_m}, 'width_m': {width_m}",
  )
}

pub fn new_route(name: Str, walkways: [Str]) -> Edit {
  new_entry("routes", "'name': '{name}', 'walkways': {quoted(walkways)}")
}

pub fn new_group(name: Str, size: Int, route: Str, earliest: Str, latest: Str) -> Edit {
  new_entry(
    "groups",
    "'name': '{name}', 'size': {size}, 'routes': ['{route}'], "
      + "'earliest': '{earliest}', 'latest': '{latest}'",
  )
}

// With nothing in `at`, the prayer stops people everywhere.
pub fn new_prayer(
  start: Str,
  end: Str,
  at: [Str] = [],
  is_hot: Bool = false,
  name: Str = "Dhuhr",
) -> Edit {
  var members = "'name': '{name}', 'start': '{start}', 'end': '{end}'"
  if not at.is_empty() { members.add(", 'at': {quoted(at)}") }
  if is_hot { members.add(", 'hot': true") }
  new_entry("prayers", members)
}

// Adds an entry with these members to the end of one of the plan's lists.
pub fn new_entry(list: Str, members: Str) -> Edit { :append(list, tree_of(object(members))) }

// Returns the plan's text after these edits, which are made in order.
pub fn edited(source: Str, edits: [Edit]) -> Text {
  var tree = tree_of(source)
  for change in edits {
    is_done = match change {
      :put(path, value) => tree.put_at(steps_of(tree, path).map(step => step[..]), value)
      :drop(path) => tree.remove_at(steps_of(tree, path).map(step => step[..])) is not none
      :append(list, entry) => tree.push_at([list], entry) or tree.put(list, :list([entry]))
    }

    if not is_done { panic("an edit has to fit its plan") }
  }

  tree.json()
}

pub fn plan_of(source: Str, edits: [Edit] = []) -> Plan {
  plan_file.read(edited(source, edits)) catch _ { panic("a sample is a valid plan") }
}

// Makes a JSON object of these members, which are written with single quotes.
pub fn object(members: Str) -> Text { "\{{members.replace("'", "\"")}}" }

fn quoted(names: [Str]) -> Text { "[{names.map(name => "'{name}'").join(", ")}]" }

fn tree_of(text: Str) -> Tree {
  Tree.read_json(text) else panic("a sample or an edit is JSON")
}

// Splits a path, and turns an entry's name into its position in the list.
fn steps_of(tree: Tree, path: Str) -> List<Text> {
  [list, name, field] = path.split('.').list() else return [path]
  entries = tree.list_at(list) else panic("a path starts with one of the plan's lists")
  at = entries.find_where(entry => entry.at("name").as_text() == name)
    else panic("a path names an entry that's in the plan")
  [list, "{at}", field]
}

test "an edit changes just the field that it names" {
  source = `{"paces": [20], "groups": [{"name": "A", "size": 1}, {"name": "B", "size": 1}]}`
  expect edited(source, [set("groups.B.size", 2), set("groups.A.routes", ["R"]), remove("paces")])
    == `{"groups":[{"name":"A","size":1,"routes":["R"]},{"name":"B","size":2}]}`
}

test "a new entry goes last in its list, and a number stays as it was written" {
  expect edited(`{}`, [new_route("A", ["W"]), new_route("B", []), set_json("limit", "3.00")])
    == `{"routes":[{"name":"A","walkways":["W"]},{"name":"B","walkways":[]}],"limit":3.00}`
}
