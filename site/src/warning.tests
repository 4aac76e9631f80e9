test "the notice names everything that couldn't be saved" {
  expect words_for([("stars", false), ("harvest", false)]) is none
  expect words_for([("stars", false), ("best score", true)]) == "Your best score couldn’t be saved."
  expect words_for([("stars", true), ("harvest", true), ("sound setting", true)])
    == "Your stars, harvest and sound setting couldn’t be saved."
}
