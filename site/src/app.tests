import test_tabs { css, open_tab }

test "the first visit shows a map of the example" with test_tabs {
  tab = open_tab("/")
  expect tab.count(css(".tile")) == 330
  expect tab.texts(css(".place-name"))
    == ["kirá", "quirá", "tsomi", "wenko", "ñaipa", "mɨtsá", "yorɨ", "pashe"]
}
