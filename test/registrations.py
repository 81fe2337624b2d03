#!/usr/bin/env python3
"""Lets each standard package fall out of use, and asks Go what each build still links."""
import itertools
import re

from packages import Package

KNOWN = {"expvar", "net/http/pprof", "image/gif", "image/jpeg", "image/png", "crypto/md5", "crypto/sha1",
         "crypto/sha256", "crypto/sha512", "crypto/sha3", "embed"}


def go_list(package, *arguments, **variables):
    return package.go("list", *arguments, CGO_ENABLED="0", **variables).stdout.splitlines()


# For each package, a statement that uses it as p, and the known ones that it brings in.
USES, BRINGS = {}, {}
for line in go_list(Package({}), "-f", '{{.ImportPath}}|{{.Dir}}|{{join .GoFiles " "}}|{{join .Deps " "}}', "std"):
    path, folder, names, dependencies = line.split("|")
    text = "".join(open(f"{folder}/{name}").read() for name in names.split())
    found = re.search(r"^func ([A-Z]\w*)\(|^type ([A-Z]\w*) struct", text, re.M)
    if found and not re.search("internal|vendor|unsafe", path):
        USES[path] = f"_ = p.{found[1]}" if found[1] else f"var _ p.{found[2]}"
        BRINGS[path] = KNOWN & {path, *dependencies.split()}
assert KNOWN <= USES.keys()


def dropping(paths, others={}):
    """Removes a wrapper that has a file's only use of each path. Returns the paths that stay as _."""
    files = {f"w{n}.go": f'package p\nimport p "{path}"\nfunc w{n}() {{ {USES[path]} }}\n' for n, path in enumerate(paths)}
    package = Package(files | others)

    def linked():
        return [KNOWN & set(go_list(package, "-deps", GOOS=system)) for system in ("linux", "windows")]

    before = linked()
    package.expand([name[:-3] for name in files])
    assert linked() == before, (others, before, linked())
    return [path for name in files for path in re.findall('import _ "(.*)"', package.read(name))]


assert dropping(list(USES)) == [path for path in USES if BRINGS[path]]

# A file that has other imports, what's above its package clause, and whether every build has it.
HOMES = [("a.go", "", True), ("a_test.go", "", False), ("a_linux.go", "", False), ("a.go", "//go:build !windows", False)]
FALLING = ["crypto/hmac", "crypto/ecdsa", "crypto/sha512", "strings"]
REMAINING = [["crypto/sha512"], ["crypto/rsa"], ["crypto/rsa", "crypto/sha512"]]

for (name, constraint, is_everywhere), remaining in itertools.product(HOMES, REMAINING):
    text = f"{constraint}\n\npackage p\n" + "".join(f'import p{n} "{path}"\n' for n, path in enumerate(remaining))
    text += "".join(f"func _() {{ {USES[path].replace('p.', f'p{n}.')} }}\n" for n, path in enumerate(remaining))
    brought = set().union(*(BRINGS[path] for path in remaining if is_everywhere))

    # One of the known packages itself always stays.
    expected = [path for path in FALLING if path in KNOWN or not BRINGS[path] <= brought]
    assert dropping(FALLING, {name: text}) == expected, (name, text)
