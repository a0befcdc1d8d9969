# A browser in which the tab for the news site was closed, and its memory wasn't released.

object browser     2048  Browser
object events       512  EventBus
object gpu         4096  Compositor
root browser  g_browser
root events   g_event_bus
root gpu      g_compositor

# The tab that's still open
object tabs         128  Vector<Tab>
object mail-tab     640  Tab
object mail-doc   18432  Document
object mail-body    320  Element
object inbox     410000  Text
ref browser   tabs       tabs
ref tabs      mail-tab   [0]
ref mail-tab  mail-doc   document
ref mail-doc  mail-body  body
ref mail-body mail-doc   owner
ref mail-body inbox      first_child

# The tab that was closed. The list of recent tabs only has a weak reference to it.
object recent        96  RecentlyClosed
object news-tab     640  Tab
object news-doc   24576  Document
object news-body    320  Element
object gallery      320  Element
object photo-1      288  Element
object photo-2      288  Element
object story      86000  Text
object pixels-1 8294400  Bitmap
object pixels-2 3686400  Bitmap
object scripts  1572864  ScriptContext
ref  browser   recent     recently_closed
weak recent    news-tab   [0]
ref  news-tab  news-doc   document
ref  news-doc  news-tab   tab
ref  news-doc  news-body  body
ref  news-doc  scripts    context
ref  news-body news-doc   owner
ref  news-body gallery    first_child
ref  news-body story      last_child
ref  gallery   photo-1    first_child
ref  photo-1   photo-2    next_sibling
ref  gallery   photo-2    last_child
ref  photo-1   pixels-1   image
ref  photo-2   pixels-2   image

# The leak: a listener that was never removed
object listeners    256  Vector<Listener>
object on-resize     64  Listener
object on-online     64  Listener
object relayout      96  Closure
ref  events    listeners  listeners
ref  listeners on-resize  [0]
ref  listeners on-online  [1]
ref  on-resize relayout   callback
ref  relayout  news-doc   captured document
weak on-online mail-doc   target

# Both documents use this font, so neither retains it.
object font      720896  Font
ref mail-doc font  font
ref news-doc font  font

# The compositor's cache is weak, so the old picture is garbage.
object screen   2073600  Bitmap
object textures    1024  TextureCache
object old-logo   65536  Bitmap
ref  gpu      screen    back_buffer
ref  gpu      textures  cache
weak textures pixels-1  [photo-1.jpg]
weak textures old-logo  [logo.png]
