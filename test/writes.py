#!/usr/bin/env python3
"""Tries each way to change something through a parameter, whose type is written out or generic.

Whether or not the caller sees the change, the arguments around it have to keep their order.
"""
import compare

PRELUDE = """
type Box struct{ n int; array [1]int; list []int }
"""

# A type, a value of it, and the place of an int in such a value v.
HOLDERS = [
    ("[]int", "[]int{1}", "v[0]"), ("map[int]int", "map[int]int{0: 1}", "v[0]"),
    ("[1]int", "[1]int{1}", "v[0]"), ("*[1]int", "&[1]int{1}", "v[0]"), ("*[1]int", "&[1]int{1}", "(*v)[0]"),
    ("*int", "new(int)", "*v"), ("[][1]int", "[][1]int{{1}}", "v[0][0]"), ("[1][]int", "[1][]int{{1}}", "(v)[0][0]"),
    ("[]Box", "[]Box{{}}", "v[0].n"), ("[]Box", "[]Box{{}}", "v[0].array[0]"), ("[1]*Box", "[1]*Box{{}}", "v[0].n"),
    ("[1]Box", "[1]Box{{list: []int{1}}}", "v[0].list[0]"),
]
WRITES = ["P = P*2 + 1", "P++", "P += 3", "(P), _ = P+1, 0", "for P = range P + 2 {}"]
HEADINGS = ["(v TYPE, a int)", "[V ~TYPE](v V, a int)", "[V ~TYPE](held V, a int)"]


def cases():
    for kind, value, place in HOLDERS:
        for write in WRITES:
            for heading in HEADINGS:
                heading, statement = heading.replace("TYPE", kind), write.replace("P", place)
                if "held" in heading:
                    statement = f"in := struct{{ v V }}{{held}}; {statement.replace('v', 'in.v')}; v := in.v"
                yield (f"func w#{heading} int {{ {statement}; _ = v; return a }}",
                       f"v := {value}; print(w#(v, {place}), {place})")
                yield (f"func f#{heading} int {{ {statement}; return {place} }}; func w#(a, b int) {{ print(b, a) }}",
                       f"v := {value}; w#(f#(v, 0), f#(v, 0))")


assert compare.check(PRELUDE, list(cases())).reasons == []
