import file_details
import json
import system { FakeDisk }
import tasks
import /src/samples { drawn }

with Fs, Disk, FileInfo, FileControl = FakeDisk.new()

test "an export replaces an earlier one, and no other file" {
  (_, file) = drawing_file.load("shop")
  write(file, "shop", Design.of(drawn(["first"])))
  write(file, "shop", Design.of(drawn(["second"])))
  name = each("shop/schema.sql", "shop/diagram.svg")
  expect Fs.files[name].contains("second")

  mine = concat(["mine", each(List<u8>(), copy Fs.files[name])])
  Fs.files[name] = mine
  expect write(file, "shop", Design.empty()) fails Failure { .. }
  expect Fs.files[name] == mine
}

type Occupant =
  | nothing
  | earlier_export
  | own_file
  | empty_file
  | folder
  | link
  | broken_link
  | unreadable
  | read_only

fn occupy(name: Str, occupant: Occupant) {
  path: Path = "shop/{name}"
  match occupant {
    :nothing => io.remove(path)
    :earlier_export => {}
    :own_file => io.save(path, "mine")
    :empty_file => io.save(path, "")
    :folder => {
      io.remove(path)
      io.make_folders(path)
    }
    :link => {
      io.rename(path, "shop/moved")
      file_details.make_symlink("moved", path)
    }
    :broken_link => {
      io.remove(path)
      file_details.make_symlink("nowhere", path)
    }
    :read_only => file_details.chmod(path, 0o444)
    :unreadable => Fs.denied.push("shop/{name}")
  }
}

test "an export writes both files if each is missing or an earlier export, and otherwise neither" {
  run_as_written()
  (_, file) = drawing_file.load("shop")
  write(file, "shop", Design.of(drawn(["first"])))
  occupants = [(sql_name, each(Occupant.all)), (svg_name, each(Occupant.all))]
  for (name, occupant) in occupants { occupy(name, occupant) }

  before = copy Fs.files
  second = Design.of(drawn(["second"]))
  match occupants.first_where(((_, occupant)) => occupant is not :nothing | :earlier_export) {
    some((name, _)) => {
      expect write(file, "shop", second) fails Failure { message } and message.contains(name)
      expect Fs.files == before
    }
    none => {
      write(file, "shop", second)
      expect [sql_name, svg_name].all(name => Fs.files["shop/{name}"].contains("second"))
    }
  }
}

test "whatever stops an export between its files, the message says which was written" {
  (_, file) = drawing_file.load("shop")
  write(file, "shop", Design.of(drawn(["first"])))
  second = Design.of(drawn(["second"]))
  var message = ""
  simulate(() => {
    write(file, "shop", second) catch e { message = e.message }
  })

  is_new = [sql_name, svg_name].map(name => Fs.files["shop/{name}"].contains("second"))
  if message.is_empty() { expect is_new == [true, true] }
  if message.contains("wrote schema.sql") { expect is_new[0] }

  // A write that fails at its last step has still replaced its file, and its error names that.
  if is_new[0] and not message.is_empty() {
    expect message.contains("wrote schema.sql")
      or (not is_new[1] and message.contains("schema.sql"))
  }
}

test "an old diagram's export never lands on a newer one that's made at the same time" {
  Fs.files["shop/diagram.json"] = drawing_file.encode(drawn(["customer"])).into_bytes()
  (older, newer) = (Design.of(drawn(["customer"])), Design.of(drawn(["customer", "product"])))
  (_, opened) = drawing_file.load("shop")
  simulate(only: [], () => {
    _ = tasks.map_index(2, editor => {
      var file = copy opened
      if editor == 0 {
        return write(file, "shop", older) catch _ {}
      }

      file.save("shop", newer.drawing)
      write(file, "shop", newer)
    })
  })

  expect ["shop/schema.sql", "shop/diagram.svg"].all(name => Fs.files[name].contains("product"))
}

test "nothing is exported while the diagram is changed or can't be read, and only then" {
  run_as_written()
  mine = Design.of(drawn(["customer"]))
  as_read = json.encode(mine.drawing).into_bytes()
  Fs.files["shop/diagram.json"] = as_read
  (_, file) = drawing_file.load("shop")
  if each(true, false) {
    Fs.files["shop/diagram.json"] = copy "<<<<<<< HEAD".bytes
  } else {
    Fs.denied = ["shop/diagram.json"]
  }

  expect write(file, "shop", mine) fails Failure { .. }
  expect Fs.files.size == 1

  Fs.denied = []
  Fs.files["shop/diagram.json"] = each(as_read, drawing_file.encode(mine.drawing).into_bytes())
  write(file, "shop", mine)
  expect Fs.files.size == 3
}
