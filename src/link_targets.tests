const shop = Places { scores: "/shop/scores", shelf: "/shop/shelf" }

expect shop.target("Air.pdf", "bach/1.pdf") == "../scores/bach/1.pdf"
expect shop.target("A/B/Air.pdf", "1.pdf") == "../../../scores/1.pdf"
expect shop.file("A/Air.pdf", "/shop/scores/1.pdf") == "1.pdf"
expect shop.file("A/Air.pdf", "../../scores2/1.pdf") == "/shop/scores2/1.pdf"
expect shop.file("Air.pdf", "../scores/1.pdf/") == "1.pdf/"

expect shop.path_on_shelf("shelf/A/x") is none
expect Places { scores: "/a", shelf: "/a/shelf" }.path_on_shelf("shelf/A/x") == "A/x"
expect Places { scores: "/a", shelf: "/a/shelf" }.path_on_shelf("shelf2/x") is none
expect Places { scores: "/", shelf: "/shelf" }.path_on_shelf("shelf/x") == "x"

test "a link leads back to its file, wherever the two folders are" {
  places = Places { scores: each("/", "/a", "/a/b", "/c/d"), shelf: each("/a/shelf", "/a/b/shelf") }
  link_path = each("x", "A/B/x")
  file = each("x", "a/b/x")
  expect places.file(link_path, places.target(link_path, file)) == file
}
