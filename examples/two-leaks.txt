# A document that leaks in two ways: a listener has captured it, and a timer has its body.
object bus 100 EventBus
object timers 200 TimerHeap
object listener 10 Closure
object timer 20 Closure
object doc 1000 Document
object body 300 Element
object image 50000 Bitmap
object junk 7 Text
root bus g_bus
root timers g_timers
ref bus listener resize
ref listener doc captured
ref timers timer [0]
ref timer body target
ref doc body body
ref body doc owner
ref body image image
weak timers doc last
ref junk doc stale
