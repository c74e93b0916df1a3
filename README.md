# parkheap
A general-purpose heap that parks small freed blocks for instant reuse, finds large ones in a bitwise trie, and merges only when a request requires it.
