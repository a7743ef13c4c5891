import test_tabs { BrowserTab, css, open_tab }
import ./screen { angle_shown }

with test_tabs

fn table_rows(tab: BrowserTab) -> List<Text> {
  tab.texts(css(".ledger td")).chunks(7).map(cells => cells.join(" | "))
}

test "the table lists every weight, with the load at the crane's tip" {
  tab = open_tab("/")
  expect table_rows(tab) == [
    "Empty ship | 310,000 | 3.30 | 0.00 | 1023.0 | 0.0 | —",
    "Cement | 170,000 | 1.90 | 1.60 | 323.0 | 272.0 | —",
    "Rice | 180,000 | 1.90 | −1.60 | 342.0 | −288.0 | —",
    "Timber | 40,000 | 4.70 | 2.90 | 188.0 | 116.0 | —",
    "Roofing | 40,000 | 4.70 | −2.90 | 188.0 | −116.0 | —",
    "Drinking water | 34,100 | 0.28 | 0.00 | 9.5 | 0.0 | 198.6",
    "Port ballast | 16,790 | 0.53 | −3.85 | 8.9 | −64.6 | 2.3",
    "Starboard ballast | 16,790 | 0.53 | 3.85 | 8.9 | 64.6 | 2.3",
    "On the hook | 10,000 | 10.70 | 8.50 | 107.0 | 85.0 | —",
    "Total | 817,680 | 2.69 | 0.08 | 2198.3 | 69.0 | 203.1",
  ]
  expect tab.texts(css(".formula"))
    == ["GM = KB + BM − KG − free surface = 1.055 + 3.198 − 2.689 − 0.248 = 1.317 m"]
}

test "stepping the table moves the ship too, and only landing changes the total" {
  tab = open_tab("/")
  tab.click("Stowed, in the table")
  expect table_rows(tab)[8..] == ["Total | 817,680 | 2.58 | 0.00 | 2110.3 | 0.0 | 203.1"]
  tab.click("Landed, in the table")
  expect table_rows(tab)[8..] == ["Total | 807,680 | 2.59 | −0.02 | 2091.3 | −16.0 | 203.1"]
  expect angle_shown(tab) == ["0.8° to port"]
}

test "an empty tank has no height to show" {
  tab = open_tab("/")
  tab.type("Fill of Drinking water", "0")
  expect table_rows(tab)[5] == "Drinking water | 0 | — | — | 0.0 | 0.0 | —"
}
