// Makes an error from reading a file give its whole path, such as contents[0].extar.
//
// The JSON library cuts a path short for two reasons, and marks both in the same way:
// - The row is about ten levels down, or more. `find_bad_row` mends that.
// - The field's name is very long. `full_field_name` mends that.
part of scheme_file

const cut_mark = "..."

fn reportable(take error: json.Error, bytes: [u8]) -> json.Error {
  if error.path.ends_with(cut_mark) { error = traced_in_file(error, bytes) }

  // The library's message would hide an unknown field's name, but it's for whoever wrote the file.
  path = system.unquoted_line(error.path)
  error.with_logged_path(path)
}

fn traced_in_file(error: json.Error, bytes: [u8]) -> json.Error {
  file = json.parse(bytes) catch _ { return error }
  if find_bad_row(file.root()) is some(found) { return found }

  // No row is at fault, so the path is just the name of a field of the room.
  json.Error { ..error, path: full_field_name(error.path, file.root()) }
}

// The error of the first row in a branch that can't be read, with its path from that branch. Each
// row is read as a room's only row, where its own fields are too shallow to be cut for depth.
fn find_bad_row(branch: json.Node) -> json.Error? {
  for index, row in try branch.at("contents").as_list() {
    alone = `{"name":"Room","contents":[` + row.json() + "]}"
    _ = json.decode_saved<SavedScheme>(alone) catch e {
      // The fault is in a row inside this one, in the row as a whole, or in one of its fields.
      place = "contents[{index}]"
      if find_bad_row(row) is some(inner) {
        return json.Error { ..inner, path: "{place}.{inner.path}" }
      }

      field = e.path.strip_prefix("contents[0].") else return json.Error { ..e, path: place }
      return json.Error { ..e, path: "{place}.{full_field_name(field, row)}" }
    }
  }

  none
}

// The name of one of the object's fields, given as much of it as a path has.
fn full_field_name(given: Str, object: json.Node) -> Text {
  if object.get(given) is not none { return given }  // A name may itself end in dots.
  start = given.strip_suffix(cut_mark) else return given
  fields = object.as_object() else return given
  fields.first_where(field => field.name.starts_with(start))?.name else given
}
