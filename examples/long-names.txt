# Types and references whose names differ only past the edge of a row.

object 0x7f3a00001000 64 blink::HeapHashTableBacking<WTF::HashTable<blink::Member<blink::Node>>>
object 0x7f3a00002000 6400 blink::HeapHashTableBacking<WTF::HashTable<blink::Member<blink::Element>>>
object 0x7f3a00003000 64000000 blink::HeapHashTableBacking<WTF::HashTable<blink::WeakMember<blink::Document>>>
root 0x7f3a00001000 g_table
ref 0x7f3a00001000 0x7f3a00002000 backing_store_for_event_listeners
ref 0x7f3a00002000 0x7f3a00003000 backing_store_for_event_targets
