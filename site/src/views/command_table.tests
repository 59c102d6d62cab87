import test_tabs { css, open_tab }

with test_tabs

test "the table shows each command's context, its ways and its open clashes" {
  tab = open_tab("/")
  tab.click("Commands")
  tab.type("Search commands", "go direction")

  // There are 4 directions, each with no number or one of 15.
  expect tab.texts(css("tbody td")) == [
    "an",
    `go {direction} [{number}]`,
    `press {direction} {number}`,
    "Everywhere",
    "64",
    "1 clash1 guess",
    "",
  ]

  // It's in two places of one chain, which is still one clash.
  tab.type("Search commands", "follow the link")
  expect tab.texts(css("tbody td"))[4..] == ["702", "1 clash", ""]
  tab.type("Search commands", "copy that")
  expect tab.count(css("tbody tr")) == 2 and tab.count(css("tbody .badge")) == 0
}

test "the table keeps to the chosen context" {
  tab = open_tab("/")
  tab.click("Commands")
  tab.click(css(".name", text: "Meeting"))
  expect tab.texts(css("tbody .spoken"))
    == ["mute me", "camera (on | off)", "share screen", "leave meeting", "send it"]
  expect tab.is_visible("5 commands, said in 6 ways")
}
