// Moving from page to page, from the keys to the screen.
import /test/keys { down, enter, escape, home, left, right, tab }
import ./explorer { frame_after, screen_after }
import ./frames { selected_row }
import ./samples { to_document }

test "going up selects the object that was left, and stops at the top" {
  expect selected_row(frame_after([down, right, down, left])).ends_with("Compositor gpu")
  expect selected_row(frame_after([down, left, left])).ends_with("Compositor gpu")
}

test "there's no descending into an object that holds nothing" {
  expect selected_row(frame_after([down, down, right])).ends_with("Font font")
}

test "the row for the roots can't be opened" {
  expect screen_after([enter, tab, enter, right]) == screen_after([enter, tab])
}

test "going back undoes each step, and returns to the row that was selected" {
  start = [to_document, enter, home]
  expect screen_after(start + [enter]).contains("It's a root.")
  expect selected_row(frame_after(start + [enter, left])) == selected_row(frame_after(start))
  expect selected_row(frame_after(start + [right, right, left, left]))
    == selected_row(frame_after(start))
  expect selected_row(frame_after(start + [right, right, escape]))
    == selected_row(frame_after(start))
  expect screen_after([to_document, enter, enter, tab, left]) == screen_after([to_document])
}

test "from a type, the user descends into an object and comes back" {
  expect screen_after(["t", enter, right]).contains("Held by Document news-doc")
  expect screen_after(["t", right, right, right, left, left]) == screen_after(["t", enter])
  expect screen_after(["t", "t", enter, left, left]) == screen_after([])
}

test "f filters by the selected object's type, and keeps it selected" {
  expect screen_after([down, right, "f"]).contains("It has 3 objects")
  expect selected_row(frame_after([down, right, "f"])).ends_with("Bitmap screen")
}

test "one Esc goes back, however often f or s was pressed" {
  expect screen_after(["f", "f", "f", escape]) == screen_after([])
  expect screen_after([enter, "s", "s", "s", escape]) == screen_after([enter])
}

test "g opens any object by its ID" {
  expect screen_after(["g", " news-doc", enter]) == screen_after([to_document, enter])
  expect screen_after(["g", "news", enter]).contains("No object has that ID.")
  expect not screen_after(["g", "news", enter, "-"]).contains("No object has that ID.")
  expect screen_after(["g", "news", enter, "-tab", enter]).contains("Tab news-tab")
  expect screen_after(["g", "quit", escape]) == screen_after([])
}

test "s shows an object in the tree, from where the way back is through its holders" {
  expect screen_after(["gnews-doc", enter, "s"]) == screen_after([to_document])
  expect screen_after(["gnews-doc", enter, "s", left.repeat(4)]) == screen_after([])
  expect screen_after(["gnews-doc", enter, "s", left.repeat(5)]).contains("Shortest chain")
}
