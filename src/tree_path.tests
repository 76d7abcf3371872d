test "a name is added after a slash, except at the top" {
  (folder, path) = each(("", "new"), ("a", "a/new"), ("a/b", "a/b/new"))
  expect joined(folder, "new") == path.bytes and path[name_start(folder.size)..] == "new"
}

test "a path is within itself and the folders above it, but not one whose name only begins alike" {
  for folder in ["", "home", "home/ann"] { expect is_within("home/ann", folder) }
  for folder in ["ho", "home/an", "home/ann/mail"] { expect not is_within("home/ann", folder) }
}
