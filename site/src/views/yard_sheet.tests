import test_tabs { css, open_tab }
import ./steps { go_to, open_picker }

with test_tabs

test "the list says what to saddle and when, and who is still waiting" {
  tab = open_tab("/")
  go_to(tab, "Yard list")
  expect tab.texts(css(".round h2"))[..2] == [
    "Saddle at 08:50 Lead rein, 09:00–09:45 · Walking",
    "Saddle at 10:20 Adult improvers, 10:30–11:30 · Flatwork",
  ]
  expect tab.texts(css(".round tbody tr")).size == 14
  expect tab.texts(css(".round p"))
    == ["No horse yet for Callum Frost.", "No horse yet for Zara Ellis and Ruby Quinn."]
}

test "a saddle that goes straight to another horse is on both of their lines" {
  tab = open_tab("/")
  tab.click("Find horses")
  go_to(tab, "Yard list")
  expect tab.texts(css(".round tr", showing: "Brown GP")) == [
    "Fern Brown GP Tack room Ines Costa Put it away",
    "Maple Brown GP Tack room Freya Lund Put it away",
    "Maple Brown GP Tack room Callum Frost Take it to Fern",
    "Fern Brown GP Off Maple at 15:30 Ruby Quinn Put it away",
  ]
}

test "a lame horse is named at the top, and isn't saddled" {
  tab = open_tab("/")
  tab.click("Mark Pip lame")
  tab.click("Done")
  go_to(tab, "Yard list")
  expect tab.texts(css(".round:first-of-type b")) == ["Toffee", "Bramble"]
  expect tab.is_visible("Lame, and not to be ridden: Pip.")
}

test "the list is all that prints, even while weights are on the screen" {
  tab = open_tab("/")
  match each("picker", "table", "form") {
    "picker" => open_picker(tab, "Helen")
    "table" => go_to(tab, "Riders")
    else => {
      go_to(tab, "Riders")
      tab.click("Edit Helen Marsh")
    }
  }

  expect tab.screen().contains("kg")
  tab.set_printing(true)
  expect not tab.screen().contains("kg") and not tab.is_visible(css("input"))
  expect tab.texts(css(".round tbody tr")).size == 14
}
