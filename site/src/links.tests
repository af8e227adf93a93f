import test_tabs { css, role, wait }
import ./helpers {
  album_scores, choose_house, chosen_house, figures, in_entry, open_game, pay_visit, save_bests,
  save_games, saved_texts, text_of, watch_to_the_end,
}
import ./rules/launch { Launch }
import ./rules/samples { cleared_code, friends_code, sample_code, sample_game, sample_launches }

with test_tabs

const broken_link_message = "That link doesn't hold a game that can be played, so here's a new one."

test "a copied link shows its game in another browser, which can watch it and saves nothing" {
  set_time_limit(120s)
  tab = open_game(address: "/?from=here")
  choose_house(tab, :townhouse)
  pay_visit(tab, Launch { tip: :bead, spin: :counterclockwise, aim: -75, throw: 7 })
  pay_visit(tab, Launch { tip: :bead, spin: :clockwise, aim: -83, throw: 10 })
  pay_visit(tab, Launch { tip: :bead, spin: :counterclockwise, aim: -52, throw: 5 })
  tab.click("Copy link")
  link = tab.copied() else ""
  expect link.starts_with("http") and link.ends_with("/?from=here#{friends_code}")
  expect tab.is_visible("The link is copied.")
  tab.close()

  friend = open_game(address: "/#{link.cut('#').1 else ""}", browser: "friend")
  expect chosen_house(friend) == "Townhouse" and text_of(friend, ".invitation .total") == "175"
  friend.click("Watch")
  expect friend.is_visible("This is a replay") and friend.count(css(".invitation")) == 0
  watch_to_the_end(friend)
  expect text_of(friend, ".points") == "+40 | +30 | +105" and text_of(friend, ".score") == "175"
  expect friend.is_visible("Watch") and friend.is_visible("Beat it")
  expect not friend.is_visible("Try again from visit 1")
  expect text_of(friend, ".best") == "–" and album_scores(friend).is_empty()
  expect saved_texts(friend).is_empty()
}

test "a link to a game with clearings shows its score, and its replay clears where its player did" {
  set_time_limit(120s)
  tab = open_game(address: "/#{cleared_code}")
  expect text_of(tab, ".invitation .total") == "220"
  tab.click("Watch")
  watch_to_the_end(tab)
  expect text_of(tab, ".points") == "+70 | +130 | +20" and tab.is_visible("Beat it")
  expect tab.texts(css(".launch")).map(line => line.ends_with(", floor cleared"))
    == [false, true, true]
  expect saved_texts(tab).is_empty()
}

test "a sent game takes no launch, returns when its replay is stopped, and stays in its house" {
  tab = open_game(address: "/#{friends_code}")
  tab.press("l")
  expect tab.count(css("li")) == 0
  tab.click("Watch")
  wait(2s)
  tab.click("Stop")
  expect text_of(tab, ".invitation .total") == "175" and tab.count(css("li")) == 0
  expect tab.is_visible("Watch") and tab.is_visible("Beat it")
  choose_house(tab, :manor)
  choose_house(tab, :townhouse)
  expect tab.count(css(".invitation")) == 0 and tab.is_enabled("Launch") and tab.address() == "/"
}

test "a link that holds no game gets a message and a new game, and changes nothing that's saved" {
  set_time_limit(120s)
  code = each(
    friends_code.replace("-75", "86"),
    friends_code.replace(",7,", ",0,"),
    friends_code.cut_last('/').0[..],
    friends_code.replace("townhouse", "castle"),
    "%ff%",

    // No pin is lying before the first visit, or after one that topples none.
    friends_code.replace("townhouse/", "townhouse/cleared,"),
    cleared_code.replace("cork,60,8,counterclockwise", "cork,-70,2,clockwise"),
  )

  other = open_game()
  save_games(other, [sample_game])
  save_bests(other, `{"cottage":110}`)
  saved = saved_texts(other)
  other.close()

  tab = open_game(address: "/#{code}")
  expect tab.has_text(role(:status), broken_link_message) and figures(tab) == ["0", "1 of 3"]
  tab.click("Launch")
  expect tab.count(css("li")) == 1 and not tab.is_visible(broken_link_message)
  expect saved_texts(tab) == saved
}

type RefusingCopier {}

RefusingCopier is Copier {
  fn write(self, _text: Str) -> Copier.write { :refused }
}

test "a link that the browser won't copy is shown" with Copier = RefusingCopier {} {
  tab = open_game()
  save_games(tab, [sample_game])
  tab.click("Album")
  tab.click("Copy link")
  expect tab.value(css(".entry input")).ends_with("/#{sample_code}")
}

test "a link that's opened over a game asks first" {
  tab = open_game()
  tab.click("Launch")
  tab.visit("/#{friends_code}")
  tab.click("Keep playing")
  expect chosen_house(tab) == "Cottage" and tab.count(css("li")) == 1 and tab.address() == "/"

  // It takes the place of any other question.
  choose_house(tab, :manor)
  tab.visit("/#{friends_code}")
  tab.click("Give up")
  expect chosen_house(tab) == "Townhouse" and text_of(tab, ".invitation .total") == "175"
}

test "a challenge is won or lost game by game, and only the player's own games are kept" {
  set_time_limit(120s)
  tab = open_game(address: "/#{friends_code}")
  tab.click("Watch")
  watch_to_the_end(tab)
  tab.click("Beat it")
  expect figures(tab) == ["0", "1 of 3"] and text_of(tab, ".banner") == "Score to beat: 175"
  for _ in 0..3 { pay_visit(tab, Launch { tip: :cork, aim: 60, throw: 10 }) }
  expect text_of(tab, ".verdict") == "You won by 15, against your friend's 175."
  expect text_of(tab, ".best") == "190" and album_scores(tab) == ["190"]

  // A replay of the player's own game has no verdict, and leaves the challenge standing.
  tab.click("Watch")
  watch_to_the_end(tab)
  expect text_of(tab, ".score") == "190" and tab.count(css(".verdict")) == 0

  tab.click("Play again")
  for _ in 0..3 { pay_visit(tab, Launch { tip: :cork, aim: 28, throw: 4 }) }
  expect text_of(tab, ".score") == "70"
  expect text_of(tab, ".verdict") == "You lost by 105, against your friend's 175."
  tab.click("Try again from visit 2")
  expect text_of(tab, ".banner") == "Score to beat: 175"
}

test "a challenge ends when another house is chosen, or the page is reloaded" {
  tab = open_game(address: "/#{friends_code}")
  tab.click("Beat it")
  expect tab.is_visible("Score to beat: 175")
  if each(true, false) { choose_house(tab, :manor) } else { tab.reload() }
  expect tab.count(css(".banner, .invitation")) == 0
  choose_house(tab, :townhouse)
  expect tab.count(css(".banner, .invitation")) == 0 and tab.is_enabled("Launch")
}

test "a sent game outlasts a reload, and its challenge lasts until another link is opened" {
  set_time_limit(120s)
  tab = open_game(address: "/#{sample_code}")
  tab.reload()
  tab.set_frame_rate(4)
  expect text_of(tab, ".invitation .total") == "110"
  tab.click("Beat it")
  for launch in sample_launches { pay_visit(tab, launch) }
  expect text_of(tab, ".verdict") == "You tied with your friend's 110."
  expect text_of(tab, ".placing") == "It takes first place in the album."
  tab.click("Play again")
  expect text_of(tab, ".banner") == "Score to beat: 110"
  tab.visit("/#{friends_code}")
  expect text_of(tab, ".invitation .total") == "175" and tab.count(css(".banner")) == 0
}

test "trying again puts a sent game away, and is under way only if it has made a visit" {
  set_time_limit(120s)
  tab = open_game()
  save_games(tab, [sample_game])
  tab.visit("/#cottage/cork,24,5,clockwise/cleared,cork,60,8,counterclockwise/cork,30,5,clockwise")
  expect text_of(tab, ".invitation .total") == "200"
  for button in ["Album", "Try again from visit 2"] { tab.click(button) }
  expect tab.count(css(".banner, .invitation")) == 0 and tab.address() == "/"
  expect figures(tab) == ["70", "2 of 3"]

  tab.press("n")
  for button in ["Give up", "Album", "Try again from visit 1"] { tab.click(button) }
  choose_house(tab, :manor)
  expect chosen_house(tab) == "Manor" and not tab.is_visible("Give up this game?")
}

test "a sent game gives way to the replay of another, until Play again" {
  set_time_limit(120s)
  tab = open_game(address: "/#{cleared_code}")
  save_games(tab, [sample_game])
  tab.click("Album")
  tab.click(in_entry(1, ".offers > button:first-child"))
  watch_to_the_end(tab)
  expect text_of(tab, ".ending h2") == "The replay is over" and tab.count(css(".invitation")) == 0
  tab.click("Play again")
  expect text_of(tab, ".invitation .total") == "220" and tab.address() == "/#{cleared_code}"
}

test "a link that holds no game leaves the house as it was, and its message goes with that game" {
  tab = open_game()
  choose_house(tab, :manor)
  tab.visit("/#castle")
  expect tab.is_visible(broken_link_message)
    and chosen_house(tab) == "Manor"
    and tab.address() == "/"
  tab.press("n")
  expect not tab.is_visible(broken_link_message)
}
