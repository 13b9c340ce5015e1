// Searching the catalog.
import server/scenarios
import ./callers { send, with_server }

with scenarios

test "a search lists the tracks that match" {
  with_server(() => {
    expect send("a", "search toner\r\n") == "track\tt2\t214\tPaper Jam\tToner Low\nok\n"
    expect send("a", "\nsearch polka\nping\n") == "ok\nok\n"
  })
}

test "a search ignores accents, and its rows keep the catalog's spelling" {
  cafe = [
    "track\tt16\t149\tCafé Électrique\tDouble Espresso\n",
    "track\tt17\t266\tCafé Électrique\tCrème de la Nuit\n",
    "track\tt18\t238\tCafé Électrique\tDecaf Blues\n",
    "track\tt19\t183\tCafé Électrique\tSteam Wand\n",
    "track\tt20\t221\tCafé Électrique\tThird Refill\n",
  ]
  tomas = [
    "track\tt36\t163\tTomas Lindqvist\tStairwell Waltz\n",
    "track\tt37\t278\tTomas Lindqvist\tNocturne for a Night Guard\n",
    "track\tt38\t209\tTomas Lindqvist\tStudy in Gray Carpet\n",
    "track\tt39\t240\tTomas Lindqvist\tLift Music\n",
    "track\tt40\t186\tTomas Lindqvist\tSnow Day\n",
  ]
  rain = [
    "track\tt12\t289\tMira Okafor\tRain on the Skylight\n",
    "track\tt13\t231\tMira Okafor\tLast Train Home\n",
    "track\tt48\t194\tJuniper Vale\tRain Check\n",
  ]
  with_server(() => {
    for word in ["cafe", "CAFÉ", "cafè", "cafe\u{301}"] {
      expect send("a", "search {word}\n") == "{cafe.join("")}ok\n"
    }

    expect send("a", "search ELECTRIQUE creme\n") == "{cafe[1]}ok\n"
    expect send("a", "search tomás\n") == "{tomas.join("")}ok\n"
    expect send("a", "search décaf\n") == "{cafe[2]}ok\n"
    expect send("a", "search cafe rain\n") == "ok\n"
    expect send("a", "search tømas\n") == "ok\n"
    expect send("a", "search rain \u{301}\n") == "{rain.join("")}ok\n"
    expect send("a", "search rain\n") == "{rain.join("")}ok\n"
  })
}

test "a search takes curly apostrophes for straight ones, and any space between its words" {
  notice = "track\tt50\t236\tJuniper Vale\tTwo Weeks' Notice\nok\n"
  rain = "track\tt12\t289\tMira Okafor\tRain on the Skylight\n"
    + "track\tt13\t231\tMira Okafor\tLast Train Home\nok\n"
  (words, rows) = each(
    ("weeks’", notice),
    ("weeks‘", notice),
    ("rain\u{a0}okafor", rain),
    ("rain\u{202f}okafor", rain),
    ("rain\u{3000}okafor", rain),
  )
  with_server(() => { expect send("a", "search {words}\n") == rows })
}
