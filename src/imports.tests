import ./samples { files_after }

const wrapper = `import "strings"; var _ = w; func w(s string) string { return strings.ToUpper(s) }`

fn caller_after(text: Str) -> Text { files_after("w", [wrapper, text])[1] }

test "an import is added to a file that has none, one or a group" {
  expect caller_after(`var v = w("a")`)
    == "package main\n\nimport \"strings\"\n\nvar v = strings.ToUpper(\"a\")\n"
  group = "import (\n\t\"errors\"\n\t\"strings\"\n)\n"
  imports = each(`import "errors"`, `import ("errors")`, "import (\n\t\"errors\"\n)")
  expect caller_after("{imports}\nvar v = errors.New(w(w(``)))").contains(group)
}

test "the caller's own name for a package is used" {
  expect caller_after(`import s "strings"; var v = s.Clone(w("a"))`)
    .contains(`s.Clone(s.ToUpper("a"))`)
}

test "a package gets another name if its own is taken" {
  after = caller_after(`import strings "errors"; var v = strings.New(w("a"))`)
  expect after.contains(`strings2 "strings"`)
    and after.contains(`strings.New(strings2.ToUpper("a"))`)
}

test "an import that falls out of use is removed, unless it registers something" {
  text = `
    import (
      "image/png"
      "math" // for Pi
      "os"
    )
    func w(float64, png.CompressionLevel) {}
    var _ = w
    func f() { w(math.Pi, 0); os.Exit(1) }
    `
  expect files_after("w", [text])[0].contains("import (\n\t\"image/png\"\n\t\"os\"\n)\n")
  after = files_after("w", [`func w(any) {}`, `import "image/png"; func f() { w(png.BestSpeed) }`])
  expect after[1].contains(`import _ "image/png"`)
}

test "unsafe stays imported while a linkname needs it" {
  text = "import \"unsafe\"\n//go:linkname f\nfunc f() \{}\nfunc w(unsafe.Pointer) \{}"
  expect files_after("w", [text])[0].contains(`import _ "unsafe"`)
}

test "an import stays as _ if it imports something that registers" {
  text = `
    import (
      "crypto"
      "crypto/x509"
    )
    func main() { println(crypto.SHA256.Available()) }
    func parse(der []byte) (any, error) { return x509.ParseCertificate(der) }
    `
  expect files_after("parse", [text])[0]
    .contains("import (\n\t\"crypto\"\n\t_ \"crypto/x509\"\n)\n")
}

test "such an import goes if others that remain bring in all that it registers" {
  falling = `import "crypto/hmac"; func w() { _ = hmac.New }`
  other = each(`import "crypto/rsa"; var _ rsa.PublicKey`, `import _ "crypto/rsa"`)
  expect files_after("w", [falling, other])[0] == "package main\n"
}

test "two imports that fall out of use together don't count on each other" {
  texts = [
    `import "crypto/hmac"; func w() { _ = hmac.New }`,
    `import "crypto/rsa"; func v(rsa.PublicKey) {}`,
  ]
  expect files_after("w v", texts).all(text => text.contains("import _"))
}

const dotted =
  `import . "strings"; var quiet = ToLower("A"); func w(s string) string { return ToUpper(s) }`

test "a name from a dot import gets its package's name in a file without that import" {
  expect files_after("w", [dotted, `func main() { println(w("a")) }`]) == [
    "package main\n\nimport . \"strings\"\n\nvar quiet = ToLower(\"A\")\n",
    "package main\n\nimport \"strings\"\n\nfunc main() \{ println(strings.ToUpper(\"a\")) }\n",
  ]
}

test "a file with the same dot import keeps the name as it is" {
  expect files_after("w", [dotted, `import . "strings"; var v = Clone(w("a"))`])[1]
    == "package main\n\nimport . \"strings\"\n\nvar v = Clone(ToUpper(\"a\"))\n"
}

test "a dot import's package gets another name if the package declares its own" {
  after = files_after("w", [dotted, `var strings = w("a")`])[1]
  expect after.contains(`import strings2 "strings"`) and after.contains(`strings2.ToUpper("a")`)
}

test "a package with a version keeps its name, and a dot import can become _" {
  text = `import (. "image/jpeg"; . "math/rand/v2"); func w() int { return IntN(DefaultQuality) }`
  after = files_after("w", [text, `var v = w()`])
  expect after[0] == "package main\n\nimport (\n\t_ \"image/jpeg\"\n)\n"
  expect after[1].contains("rand.IntN(jpeg.DefaultQuality)")
}
