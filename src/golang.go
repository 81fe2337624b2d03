// The Go side of golang.stet. stet adds its types and a main function to this package.
package main

import (
	"cmp"
	"errors"
	"go/ast"
	"go/build"
	"go/format"
	"go/importer"
	"go/parser"
	"go/scanner"
	"go/token"
	"go/types"
	"io"
	"os"
	"path/filepath"
	"reflect"
	"runtime"
	"strings"
	"sync"
)

// The standard library is read from source, once. The lock guards that and build.Default.
var (
	lock    sync.Mutex
	library = importer.ForCompiler(token.NewFileSet(), "source", nil)
)

func init() {
	// The sandbox can't run cgo, and the standard library has the same API without it.
	build.Default.CgoEnabled = false
	for _, root := range []string{"/usr/local/go", "/usr/lib/go", "/usr/lib/golang"} {
		if build.Default.GOROOT == "" && isFolder(filepath.Join(root, "src", "fmt")) {
			build.Default.GOROOT = root
		}
	}
}

func isFolder(path string) bool {
	info, err := os.Stat(path)
	return err == nil && info.IsDir()
}

type standardImporter struct{}

func (standardImporter) Import(path string) (*types.Package, error) {
	sources := filepath.Join(build.Default.GOROOT, "src")
	if !isFolder(filepath.Join(sources, "fmt")) {
		return nil, errors.New("Go's standard library wasn't found")
	}
	if !filepath.IsLocal(path) || build.IsLocalImport(path) || !isFolder(filepath.Join(sources, path)) {
		return nil, errors.New("the package may import only the standard library")
	}
	return library.Import(path)
}

func Classify(source Source) Membership {
	lock.Lock()
	defer lock.Unlock()
	context := build.Default
	context.OpenFile = func(string) (io.ReadCloser, error) {
		return io.NopCloser(strings.NewReader(source.Text)), nil
	}
	matches, matchErr := context.MatchFile(".", source.Name)
	mode := parser.PackageClauseOnly | parser.ParseComments
	file, parseErr := parser.ParseFile(token.NewFileSet(), source.Name, source.Text, mode)
	switch {
	case matchErr == nil && !matches:
		return MembershipExcluded
	case matchErr != nil || parseErr != nil:
		return MembershipAlways // Check will say what's wrong with it.
	case strings.HasSuffix(source.Name, "_test.go") && strings.HasSuffix(file.Name.Name, "_test"):
		return MembershipExcluded
	}
	context.GOOS, context.GOARCH = "none", "none"
	matchesAnywhere, _ := context.MatchFile(".", source.Name)
	if !matchesAnywhere || strings.Contains(source.Text[:file.Package-1], "//go:build") {
		return MembershipConditional
	}
	return MembershipAlways
}

func Check(sources []Source) Checked {
	lock.Lock()
	defer lock.Unlock()
	var result Checked
	positions := token.NewFileSet()
	fileIndex := map[*token.File]int{}
	var files []*ast.File
	for index, source := range sources {
		mode := parser.ParseComments | parser.SkipObjectResolution
		file, err := parser.ParseFile(positions, source.Name, source.Text, mode)
		var list scanner.ErrorList
		errors.As(err, &list)
		for _, e := range list {
			result.Problems = append(result.Problems, Problem{File: index, Offset: e.Pos.Offset, Message: e.Msg})
		}
		files = append(files, file)
		fileIndex[positions.File(file.FileStart)] = index
	}
	if len(result.Problems) > 0 {
		return result
	}

	report := func(err error) {
		e := err.(types.Error)
		problem := Problem{Message: e.Msg}
		if file := positions.File(e.Pos); file != nil {
			problem.File, problem.Offset = fileIndex[file], file.Offset(e.Pos)
		}
		problem.IsUnusedImport = e.Soft && strings.Contains(e.Msg, `" imported `) &&
			strings.HasSuffix(e.Msg, " and not used")
		result.Problems = append(result.Problems, problem)
	}
	sizes := types.SizesFor("gc", runtime.GOARCH)
	config := types.Config{Importer: standardImporter{}, Sizes: sizes, Error: report}
	d := newDescriber(positions)
	d.pkg, _ = config.Check(".", positions, files, d.info)
	for _, file := range files {
		d.file, d.tokens = file, positions.File(file.FileStart)
		d.add(file, RoleOther, len(d.nodes))
		result.Comments = append(result.Comments, d.comments())
	}
	d.resolveNames()
	result.Nodes = d.nodes
	return result
}

func Format(text string) string {
	formatted, err := format.Source([]byte(text))
	if err != nil {
		panic(err)
	}
	return string(formatted)
}

// A describer turns checked files into a flat list of nodes.
type describer struct {
	positions *token.FileSet
	info      *types.Info
	pkg       *types.Package
	file      *ast.File
	tokens    *token.File
	nodes     []SyntaxNode
	objects   map[int]types.Object
	nameAt    map[token.Pos]int
}

func newDescriber(positions *token.FileSet) *describer {
	return &describer{
		positions: positions,
		info: &types.Info{
			Defs:      map[*ast.Ident]types.Object{},
			Uses:      map[*ast.Ident]types.Object{},
			Implicits: map[ast.Node]types.Object{},
		},
		objects: map[int]types.Object{},
		nameAt:  map[token.Pos]int{},
	}
}

// The cases of Kind and Role, by go/ast's names in lower case.
var (
	kinds = byPlainName(KindCases(), map[string]Kind{})
	roles = byPlainName(RoleCases(), map[string]Role{"else": RoleElseBranch, "type": RoleTypeExpr})
)

func byPlainName[T ~string](cases []T, byName map[string]T) map[string]T {
	for _, each := range cases {
		byName[strings.ReplaceAll(string(each), "_", "")] = each
	}
	return byName
}

// A layout says which fields of a go/ast type hold its children, in the order of the source.
type layout struct {
	kind   Kind
	fields []int
	roles  []Role
}

var layouts = map[reflect.Type]layout{}

func layoutOf(t reflect.Type) layout {
	if known, ok := layouts[t]; ok {
		return known
	}
	result := layout{kind: kinds[strings.ToLower(t.Name())]}
	for i := range t.NumField() {
		field := t.Field(i)
		held := field.Type
		if held.Kind() == reflect.Slice {
			held = held.Elem()
		}
		isChild := held.Implements(reflect.TypeFor[ast.Node]()) &&
			held != reflect.TypeFor[*ast.CommentGroup]() &&
			field.Name != "Imports" && field.Name != "Unresolved"
		if isChild {
			result.fields = append(result.fields, i)
			result.roles = append(result.roles, cmp.Or(roles[strings.ToLower(field.Name)], RoleOther))
		}
	}
	layouts[t] = result
	return result
}

func (d *describer) add(node ast.Node, role Role, parent int) {
	value := reflect.ValueOf(node).Elem()
	layout := layoutOf(value.Type())
	id := len(d.nodes)
	described := SyntaxNode{Kind: layout.kind, Role: role, Parent: parent, Text: textOf(node)}
	described.Start, described.End = d.tokens.Offset(node.Pos()), d.tokens.Offset(node.End())
	switch node := node.(type) {
	case *ast.File:
		described.Start, described.End = 0, d.tokens.Size()
	case *ast.FuncDecl:
		if node.Doc != nil {
			described.Start = d.tokens.Offset(node.Doc.Pos())
		}
	case *ast.FuncType:
		if d.nodes[parent].Kind == KindFuncDecl {
			described.Start = d.nodes[id-1].End
		}
	case *ast.ImportSpec:
		if name := d.info.PkgNameOf(node); name != nil {
			described.Text, d.objects[id] = name.Name(), name
		}
	case *ast.TypeSwitchStmt:
		// go/types has a variable for each clause, and none for the name that declares them all.
		if assign, ok := node.Assign.(*ast.AssignStmt); ok && len(node.Body.List) > 0 {
			d.info.Defs[assign.Lhs[0].(*ast.Ident)] = d.info.Implicits[node.Body.List[0]]
		}
	case *ast.Ident:
		d.nameAt[node.Pos()] = id
		if object := cmp.Or(d.info.Uses[node], d.info.Defs[node]); object != nil && node.Name != "_" {
			d.objects[id] = object
		}
	}
	d.nodes = append(d.nodes, described)

	for i, index := range layout.fields {
		if field := value.Field(index); field.Kind() == reflect.Slice {
			for j := range field.Len() {
				d.add(field.Index(j).Interface().(ast.Node), layout.roles[i], id)
			}
		} else if !field.IsNil() {
			d.add(field.Interface().(ast.Node), layout.roles[i], id)
		}
	}
}

func textOf(node ast.Node) string {
	switch node := node.(type) {
	case *ast.Ident:
		return node.Name
	case *ast.UnaryExpr:
		return node.Op.String()
	case *ast.BinaryExpr:
		return node.Op.String()
	case *ast.AssignStmt:
		return node.Tok.String()
	case *ast.BranchStmt:
		return node.Tok.String()
	case *ast.GenDecl:
		return node.Tok.String()
	case *ast.CallExpr:
		if node.Ellipsis.IsValid() {
			return "..."
		}
	}
	return ""
}

func (d *describer) comments() (comments []Comment) {
	for _, group := range d.file.Comments {
		for _, c := range group.List {
			comments = append(comments, Comment{Start: d.tokens.Offset(c.Pos()), End: d.tokens.Offset(c.End())})
		}
	}
	return comments
}

// resolveNames runs last, since a name may be declared after it's used.
func (d *describer) resolveNames() {
	for id, object := range d.objects {
		referent := Referent{Sort: sortOf(object), Level: LevelLocal}
		if name, ok := object.(*types.PkgName); ok {
			referent.Level, referent.Path = LevelImported, name.Imported().Path()
		} else if object.Pkg() == nil {
			referent.Level = LevelUniverse
		} else if object.Pkg() != d.pkg {
			referent.Level, referent.Path = LevelImported, object.Pkg().Path()
		} else {
			if object.Parent() == d.pkg.Scope() || referent.Sort == SortMember || referent.Sort == SortFunction {
				referent.Level = LevelPackage
			}
			if at, ok := d.nameAt[object.Pos()]; ok {
				referent.DeclaredAt = &at
			}
		}
		d.nodes[id].Referent = &referent
	}
}

func sortOf(object types.Object) Sort {
	switch object := object.(type) {
	case *types.Var:
		if object.IsField() {
			return SortMember
		}
		return SortVariable
	case *types.Func:
		if object.Signature().Recv() != nil {
			return SortMember
		}
		return SortFunction
	case *types.Const:
		return SortConstant
	case *types.TypeName:
		return SortTypeName
	case *types.Builtin:
		return SortBuiltin
	case *types.Label:
		return SortLabel
	case *types.PkgName:
		return SortPackageName
	}
	return SortNil
}
