test "a heading has the map's path, and a file's name has its parts" {
  (typed, name, file) = each(
    ("/home/mei/grove.json", "/home/mei/grove", "home-mei-grove-2027.html"),
    ("../../north/grove.json", "../../north/grove", "north-grove-2027.html"),
    ("./.././.old/grove.txt", "../.old/grove.txt", ".old-grove.txt-2027.html"),
    ("north/.json", "north/", "north-2027.html"),
    ("竹林/東.json", "竹林/東", "竹林-東-2027.html"),
  )
  expect plot_name(typed) == name and file_name(name, 2027) == file
}

test "a map with no folder is named as it always was, however odd its name" {
  name = each("grove", "my grove", "grove.json", "", ".", "..")
  expect plot_name(each("", "./") + "{name}.json") == name
  expect file_name(name, 2027) == "{name}-2027.html"
}
