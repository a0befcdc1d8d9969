// An open object's chain, and the references to and from it.
import /test/keys { down, enter, right, tab }
import ./explorer { frame_after, screen_after }
import ./frames { highlighted_tabs, selected_row }
import ./samples { to_document }

test "opening an object shows its chain from a root, and which objects on it hold it" {
  expect screen_after([to_document, enter]).contains("Its nearest holder is Closure relayout.")
  expect screen_after([to_document, enter]).contains("""
    ◆ root g_event_bus EventBus events 13,667,088
    ◆ → listeners Vector<Listener> listeners 13,666,576
    ◆ → [0] Listener on-resize 13,666,256
    ◆ → callback Closure relayout 13,666,192
    → captured document Document news-doc 13,666,096

    """)
}

test "the chain to a shared object marks nothing as its holder" {
  screen = screen_after([down, down, enter])
  expect screen.contains("Several roots keep it alive") and screen.count("◆") == 1
  expect screen.contains("\nroot g_browser Browser") and screen.contains("\n→ font Font font")
}

test "one side of a diamond isn't marked, however much it retains" {
  text = """
    object top 1 A
    object left 1000 A
    object right 100 A
    object bottom 10 A
    root top
    ref top left l
    ref top right r
    ref left bottom via-left
    ref right bottom via-right
    """
  expect screen_after(["gbottom", enter], text)
    .contains("\n◆ root A top 1,111\n→ l A left 1,000\n→ via-left A bottom 10\n")
  expect screen_after(["gbottom", enter, tab], text)
    .contains("\n→ via-left A left 1,000\n→ via-right A right 100\n")
}

test "the highlighted tab is the one whose rows are shown" {
  keys = ["gnews-doc", enter, tab, tab]
  expect highlighted_tabs(frame_after(keys[..2])) == ["Shortest chain"]
  expect highlighted_tabs(frame_after(keys[..3])) == ["Referenced by"]
  expect screen_after(keys[..3]).contains("""
    Retained
    → document Tab news-tab 640
    → owner Element news-body 12,068,016
    ◆ → captured document Closure relayout 13,666,192

    """)
  expect highlighted_tabs(frame_after(keys)) == ["Refers to"]
  expect screen_after(keys).contains("""
    Retained
    → tab Tab news-tab 640
    → body Element news-body 12,068,016
    → context ScriptContext scripts 1,572,864
    → font Font font 720,896

    """)
}

test "a root says so" { expect screen_after([enter]).contains("It's a root.") }

test "a weak reference isn't in the chain, and is marked among the referrers" {
  to_tab = "{to_document}{right}{down}{down}"
  expect selected_row(frame_after([to_tab])).ends_with("Tab news-tab")
  expect not screen_after([to_tab, enter]).contains("RecentlyClosed")
  expect screen_after([to_tab, enter, tab]).contains("""
    ◆ → tab Document news-doc 13,666,096
    weak [0] RecentlyClosed recent 96
    """)
}

test "an unreachable object has no chain, and its references are marked as dead" {
  text = "object a 1 A\nobject b 20 B\nroot a\nweak a b cached\nref b a owner"
  expect screen_after([enter, tab], text).contains("root (roots)\ndead owner B b 0")
  screen = screen_after([enter, tab, tab, enter], text)
  expect screen.contains("It retains 0 bytes in 0 objects, and its own size is 20.")
  expect screen.contains("It's unreachable") and screen.contains("No chain of strong references")
}

test "a referrer that keeps the object alive comes before a dead or a weak one" {
  text = """
    object garbage 1 A
    object cache 2 A
    object owner 4 A
    object it 8 A
    root cache
    root owner
    ref garbage it x
    weak cache it y
    ref owner it z
    """
  expect screen_after(["git", enter, tab], text)
    .contains("\n◆ → z A owner 12\ndead x A garbage 0\nweak y A cache 2\n")
}

test "an object that nothing refers to says so" {
  expect screen_after(["u", enter, tab], "object a 1 A").contains("Nothing refers to it.")
}
