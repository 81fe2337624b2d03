// The Go side of golang.stet. stet adds its types and a main function to this package.
package main

import (
	"errors"
	"go/ast"
	"go/build"
	"go/format"
	"go/importer"
	"go/parser"
	"go/scanner"
	"go/token"
	"go/types"
	"io"
	"os"
	"path/filepath"
	"runtime"
	"strings"
	"sync"
)

// The standard library is read from source, once. The lock guards that and build.Default.
var (
	lock    sync.Mutex
	library = importer.ForCompiler(token.NewFileSet(), "source", nil)
)

func init() {
	// The sandbox can't run cgo, and the standard library has the same API without it.
	build.Default.CgoEnabled = false
	for _, root := range []string{"/usr/local/go", "/usr/lib/go", "/usr/lib/golang"} {
		if build.Default.GOROOT == "" && isFolder(filepath.Join(root, "src", "fmt")) {
			build.Default.GOROOT = root
		}
	}
}

func isFolder(path string) bool {
	info, err := os.Stat(path)
	return err == nil && info.IsDir()
}

type standardImporter struct{}

func (standardImporter) Import(path string) (*types.Package, error) {
	sources := filepath.Join(build.Default.GOROOT, "src")
	if !isFolder(filepath.Join(sources, "fmt")) {
		return nil, errors.New("Go's standard library wasn't found")
	}
	if !filepath.IsLocal(path) || build.IsLocalImport(path) || !isFolder(filepath.Join(sources, path)) {
		return nil, errors.New("the package may import only the standard library")
	}
	return library.Import(path)
}

func Classify(source Source) Membership {
	lock.Lock()
	defer lock.Unlock()
	context := build.Default
	context.OpenFile = func(string) (io.ReadCloser, error) {
		return io.NopCloser(strings.NewReader(source.Text)), nil
	}
	matches, matchErr := context.MatchFile(".", source.Name)
	mode := parser.PackageClauseOnly | parser.ParseComments
	file, parseErr := parser.ParseFile(token.NewFileSet(), source.Name, source.Text, mode)
	switch {
	case matchErr == nil && !matches:
		return MembershipExcluded
	case matchErr != nil || parseErr != nil:
		return MembershipAlways // Check will say what's wrong with it.
	case strings.HasSuffix(source.Name, "_test.go") && strings.HasSuffix(file.Name.Name, "_test"):
		return MembershipExcluded
	}
	context.GOOS, context.GOARCH = "none", "none"
	matchesAnywhere, _ := context.MatchFile(".", source.Name)
	if !matchesAnywhere || strings.Contains(source.Text[:file.Package-1], "//go:build") {
		return MembershipConditional
	}
	return MembershipAlways
}

func Check(sources []Source) Checked {
	lock.Lock()
	defer lock.Unlock()
	var result Checked
	positions := token.NewFileSet()
	fileIndex := map[*token.File]int{}
	var files []*ast.File
	for index, source := range sources {
		mode := parser.ParseComments | parser.SkipObjectResolution
		file, err := parser.ParseFile(positions, source.Name, source.Text, mode)
		var list scanner.ErrorList
		errors.As(err, &list)
		for _, e := range list {
			result.Problems = append(result.Problems, Problem{File: index, Offset: e.Pos.Offset, Message: e.Msg})
		}
		files = append(files, file)
		fileIndex[positions.File(file.FileStart)] = index
	}
	if len(result.Problems) > 0 {
		return result
	}

	report := func(err error) {
		e := err.(types.Error)
		problem := Problem{Message: e.Msg}
		if file := positions.File(e.Pos); file != nil {
			problem.File, problem.Offset = fileIndex[file], file.Offset(e.Pos)
		}
		problem.IsUnusedImport = e.Soft && strings.Contains(e.Msg, `" imported `) &&
			strings.HasSuffix(e.Msg, " and not used")
		result.Problems = append(result.Problems, problem)
	}
	sizes := types.SizesFor("gc", runtime.GOARCH)
	config := types.Config{Importer: standardImporter{}, Sizes: sizes, Error: report}
	config.Check(".", positions, files, nil)
	return result
}

func Format(text string) string {
	formatted, err := format.Source([]byte(text))
	if err != nil {
		panic(err)
	}
	return string(formatted)
}
