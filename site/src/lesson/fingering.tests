expect read("12 -|３，5") == [1, 2, none, 3, 5]
expect read("1–—－") == [1, none, none, none]
expect read("1 6") fails NotAFinger { typed: '6' }
expect read("0") fails NotAFinger { typed: '0' }
