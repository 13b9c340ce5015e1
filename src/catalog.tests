test search {
  ["toner"]                      => [2]
  ["RAIN"]                       => [12, 13, 48]
  ["rain", "okafor"]             => [12, 13]
  ["ÉLECTRIQUE", "cre\u{300}me"] => [17]
  ["polka"]                      => []
}

expect search([]).size == track_count
