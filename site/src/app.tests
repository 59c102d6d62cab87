import test_tabs { css, open_tab }

with test_tabs

test "an exact clash shows its phrase, and what each reading would do" {
  tab = open_tab("/")
  expect tab.texts(css(".clash:nth-of-type(5) .said")) == ["self", "dot"]
  expect tab.texts(css(".clash:nth-of-type(5) .phrase")) == ["self dot", "self", `{symbol}`]
  expect tab.texts(css(".clash:nth-of-type(5) .effect"))
    == [`type "self." · Editor › Python`, `type "self" · Editor › Python`, "type . · Everywhere"]
}

test "a guess is marked as one, and shows the sound that differs" {
  tab = open_tab("/")
  expect tab.texts(css(".clash:nth-of-type(8) .badge")) == ["Guess"]
  expect tab.texts(css(".clash:nth-of-type(8) .said")) == ["pit", "pip"]
  expect tab.texts(css(".clash:nth-of-type(8) mark")) == ["t", "p"]
}
