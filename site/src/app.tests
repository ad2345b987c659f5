import test_tabs { css, open_tab }
import ./helpers { open_sample }

with test_tabs

test "the sample club lists its cooks, and is still there after a reload" {
  tab = open_sample()
  tab.reload()
  expect tab.texts(css(".cook h2")) == ["Amara", "Ben", "Chloé", "Dev", "Esme", "Farid", "Grace"]
  expect tab.texts(css(".cook .dish"))[3] == "Coconut dal"
  expect tab.texts(css(".cook .excluded"))[2..4] == ["Eats everything", "Excludes meat, fish"]
  expect tab.is_visible("7 cooks, 7 batches to swap")
}

test "an unknown address leads back to the start" {
  tab = open_tab("/nowhere")
  tab.click("Back to the cooks")
  expect tab.is_visible("Try a sample club")
}
