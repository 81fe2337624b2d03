// The Go side of golang.stet. stet adds its types and a main function to this package.
package main

import (
	"cmp"
	"errors"
	"fmt"
	"go/ast"
	"go/build"
	"go/build/constraint"
	"go/constant"
	"go/doc"
	"go/format"
	"go/importer"
	"go/parser"
	"go/scanner"
	"go/token"
	"go/types"
	"io"
	"os"
	"path/filepath"
	"reflect"
	"runtime"
	"slices"
	"strings"
	"sync"
)

// The standard library is read from source, once. The lock guards that and build.Default.
var (
	lock    sync.Mutex
	library = importer.ForCompiler(token.NewFileSet(), "source", nil)
)

func init() {
	// The sandbox can't run cgo, and the standard library has the same API without it.
	build.Default.CgoEnabled = false
	for _, root := range []string{"/usr/local/go", "/usr/lib/go", "/usr/lib/golang"} {
		if build.Default.GOROOT == "" && isFolder(filepath.Join(root, "src", "fmt")) {
			build.Default.GOROOT = root
		}
	}
}

func UseRoot(folder string) {
	lock.Lock()
	defer lock.Unlock()
	build.Default.GOROOT = folder
}

func isFolder(path string) bool {
	info, err := os.Stat(path)
	return err == nil && info.IsDir()
}

type standardImporter struct{}

func (standardImporter) Import(path string) (*types.Package, error) {
	sources := filepath.Join(build.Default.GOROOT, "src")
	if !isFolder(filepath.Join(sources, "fmt")) {
		return nil, errors.New("Go's standard library wasn't found, so give its place with --goroot")
	}
	if !filepath.IsLocal(path) || build.IsLocalImport(path) || !isFolder(filepath.Join(sources, path)) {
		return nil, errors.New("the package may import only the standard library")
	}
	return library.Import(path)
}

func Classify(source Source) Membership {
	if !strings.HasSuffix(source.Name, ".go") {
		return MembershipExcluded
	}
	lock.Lock()
	defer lock.Unlock()
	context := build.Default
	context.OpenFile = func(string) (io.ReadCloser, error) {
		return io.NopCloser(strings.NewReader(source.Text)), nil
	}
	matches, matchErr := context.MatchFile(".", source.Name)
	mode := parser.PackageClauseOnly | parser.ParseComments
	file, parseErr := parser.ParseFile(token.NewFileSet(), source.Name, source.Text, mode)
	switch {
	case matchErr == nil && !matches:
		return MembershipExcluded
	case matchErr != nil || parseErr != nil:
		return MembershipAlways // Check will say what's wrong with it.
	case strings.HasSuffix(source.Name, "_test.go") && strings.HasSuffix(file.Name.Name, "_test"):
		return MembershipExcluded
	}
	context.GOOS, context.GOARCH = "none", "none"
	matchesAnywhere, _ := context.MatchFile(".", source.Name)
	if !matchesAnywhere {
		return MembershipConditional
	}
	for line := range strings.Lines(source.Text[:file.Package-1]) {
		if line = strings.Trim(line, "\uFEFF \t\r\n"); constraint.IsGoBuild(line) || constraint.IsPlusBuild(line) {
			return MembershipConditional
		}
	}
	return MembershipAlways
}

func Check(sources []Source) Checked {
	lock.Lock()
	defer lock.Unlock()
	var result Checked
	positions := token.NewFileSet()
	fileIndex := map[*token.File]int{}
	var files []*ast.File
	for index, source := range sources {
		mode := parser.ParseComments | parser.SkipObjectResolution
		file, err := parser.ParseFile(positions, source.Name, source.Text, mode)
		var list scanner.ErrorList
		errors.As(err, &list)
		for i, e := range list {
			problem := Problem{File: index, Offset: e.Pos.Offset, Message: e.Msg, IsEcho: i > 0}
			result.Problems = append(result.Problems, problem)
		}
		files = append(files, file)
		fileIndex[positions.File(file.FileStart)] = index
	}
	if len(result.Problems) > 0 {
		return result
	}

	report := func(err error) {
		e := err.(types.Error)
		if strings.HasPrefix(e.Msg, "\t") {
			return // It's a footnote to the error before, such as "other declaration of x".
		}
		problem := Problem{Message: e.Msg}
		if file := positions.File(e.Pos); file != nil {
			problem.File, problem.Offset = fileIndex[file], file.Offset(e.Pos)
		}
		problem.IsUnusedImport = e.Soft && strings.Contains(e.Msg, `" imported `) &&
			strings.HasSuffix(e.Msg, " and not used")
		result.Problems = append(result.Problems, problem)
	}
	sizes := types.SizesFor("gc", runtime.GOARCH)
	config := types.Config{Importer: standardImporter{}, Sizes: sizes, Error: report}
	d := newDescriber(positions)
	d.pkg, _ = config.Check(".", positions, files, d.info)
	if slices.ContainsFunc(result.Problems, func(p Problem) bool { return !p.IsUnusedImport }) {
		return result
	}
	// This is only a guess at the number of nodes, but it saves copying them as the list grows.
	d.nodes = make([]SyntaxNode, 0, len(d.info.Types)+len(d.info.Defs)+len(d.info.Uses))
	for index, file := range files {
		d.file, d.tokens = file, positions.File(file.FileStart)
		d.add(file, RoleOther, len(d.nodes))
		result.Comments = append(result.Comments, d.comments())
		if strings.HasSuffix(sources[index].Name, "_test.go") {
			result.Examples = append(result.Examples, examples(index, file)...)
		}
	}
	d.resolveNames()
	result.Nodes, result.Types = d.nodes, d.types
	result.Initializers = ranks(d.info.InitOrder)
	return result
}

func examples(index int, file *ast.File) (examples []Example) {
	for _, each := range doc.Examples(file) {
		example := Example{File: index, Name: "Example" + each.Name, IsUnordered: each.Unordered}
		if each.Output != "" || each.EmptyOutput {
			example.Output = &each.Output
		}
		examples = append(examples, example)
	}
	return examples
}

func ranks(initializers []*types.Initializer) (ranks []int) {
	var places []token.Pos
	for _, each := range initializers {
		places = append(places, each.Lhs[0].Pos())
	}
	sorted := slices.Sorted(slices.Values(places))
	for _, place := range places {
		rank, _ := slices.BinarySearch(sorted, place)
		ranks = append(ranks, rank)
	}
	return ranks
}

func LinkedBy(path string) []string {
	lock.Lock()
	defer lock.Unlock()
	first, err := library.Import(path)
	if err != nil {
		panic(err)
	}
	var paths []string
	var visit func(*types.Package)
	visit = func(pkg *types.Package) {
		if !slices.Contains(paths, pkg.Path()) {
			paths = append(paths, pkg.Path())
			for _, imported := range pkg.Imports() {
				visit(imported)
			}
		}
	}
	visit(first)
	return paths
}

func Format(text string) string {
	formatted, err := format.Source([]byte(text))
	if err != nil {
		panic(err)
	}
	return string(formatted)
}

// A describer turns checked files into a flat list of nodes.
type describer struct {
	positions *token.FileSet
	info      *types.Info
	pkg       *types.Package
	file      *ast.File
	tokens    *token.File
	nodes     []SyntaxNode
	objects   map[int]meaning
	nameAt    map[token.Pos]int
	owners    map[token.Pos]types.Type // by where a field or a method is used
	types     []Type
	typeIds   map[types.Type]int
	alike     map[string][]types.Type
	wanted    map[ast.Expr]types.Type
	untyped   map[ast.Expr]*types.Basic
	results   *types.Tuple // those of the function that's being described
}

// A meaning is what a name refers to. A field or a method that's used has an owner.
type meaning struct {
	object types.Object
	owner  types.Type
}

func newInfo() *types.Info {
	return &types.Info{
		Defs:       map[*ast.Ident]types.Object{},
		Uses:       map[*ast.Ident]types.Object{},
		Implicits:  map[ast.Node]types.Object{},
		Types:      map[ast.Expr]types.TypeAndValue{},
		Selections: map[*ast.SelectorExpr]*types.Selection{},
		Instances:  map[*ast.Ident]types.Instance{},
	}
}

// objectOf returns nil for the blank name, and the type for an embedded field.
func objectOf(info *types.Info, name *ast.Ident) types.Object {
	if name.Name == "_" {
		return nil
	}
	return cmp.Or(info.Uses[name], info.Defs[name])
}

func newDescriber(positions *token.FileSet) *describer {
	return &describer{
		positions: positions,
		info:      newInfo(),
		objects:   map[int]meaning{},
		nameAt:    map[token.Pos]int{},
		owners:    map[token.Pos]types.Type{},
		typeIds:   map[types.Type]int{},
		alike:     map[string][]types.Type{},
		wanted:    map[ast.Expr]types.Type{},
		untyped:   map[ast.Expr]*types.Basic{},
	}
}

// The cases of Kind and Role, by go/ast's names in lower case.
var (
	kinds = byPlainName(KindCases(), map[string]Kind{})
	roles = byPlainName(RoleCases(), map[string]Role{"else": RoleElseBranch, "type": RoleTypeExpr})
)

func byPlainName[T ~string](cases []T, byName map[string]T) map[string]T {
	for _, each := range cases {
		byName[strings.ReplaceAll(string(each), "_", "")] = each
	}
	return byName
}

// A layout says which fields of a go/ast type hold its children, in the order of the source.
type layout struct {
	kind   Kind
	fields []int
	roles  []Role
}

var layouts = map[reflect.Type]layout{}

func layoutOf(t reflect.Type) layout {
	if known, ok := layouts[t]; ok {
		return known
	}
	result := layout{kind: kinds[strings.ToLower(t.Name())]}
	for i := range t.NumField() {
		field := t.Field(i)
		held := field.Type
		if held.Kind() == reflect.Slice {
			held = held.Elem()
		}
		isChild := held.Implements(reflect.TypeFor[ast.Node]()) &&
			held != reflect.TypeFor[*ast.CommentGroup]() &&
			field.Name != "Imports" && field.Name != "Unresolved"
		if isChild {
			result.fields = append(result.fields, i)
			result.roles = append(result.roles, cmp.Or(roles[strings.ToLower(field.Name)], RoleOther))
		}
	}
	layouts[t] = result
	return result
}

func (d *describer) add(node ast.Node, role Role, parent int) {
	value := reflect.ValueOf(node).Elem()
	layout := layoutOf(value.Type())
	id := len(d.nodes)
	described := SyntaxNode{Kind: layout.kind, Role: role, Parent: parent, Text: textOf(node)}
	described.Start, described.End = d.tokens.Offset(node.Pos()), d.tokens.Offset(node.End())
	switch node := node.(type) {
	case *ast.File:
		described.Start, described.End = 0, d.tokens.Size()
	case *ast.FuncDecl:
		if node.Doc != nil {
			described.Start = d.tokens.Offset(node.Doc.Pos())
		}
	case *ast.FuncType:
		if d.nodes[parent].Kind == KindFuncDecl {
			described.Start = d.nodes[id-1].End
		}
	case *ast.ImportSpec:
		if name := d.info.PkgNameOf(node); name != nil {
			described.Text, d.objects[id] = name.Name(), meaning{object: name}
		}
	case *ast.TypeSwitchStmt:
		// go/types has a variable for each clause, and none for the name that declares them all.
		if assign, ok := node.Assign.(*ast.AssignStmt); ok && len(node.Body.List) > 0 {
			d.info.Defs[assign.Lhs[0].(*ast.Ident)] = d.info.Implicits[node.Body.List[0]]
		}
	case *ast.Ident:
		d.nameAt[node.Pos()] = id
		if object := objectOf(d.info, node); object != nil {
			d.objects[id] = meaning{object, d.owners[node.Pos()]}
		}
	}
	outerResults := d.results
	defer func() { d.results = outerResults }()
	d.addTypes(node, &described)
	d.nodes = append(d.nodes, described)

	for i, index := range layout.fields {
		if field := value.Field(index); field.Kind() == reflect.Slice {
			for j := range field.Len() {
				d.add(field.Index(j).Interface().(ast.Node), layout.roles[i], id)
			}
		} else if !field.IsNil() {
			d.add(field.Interface().(ast.Node), layout.roles[i], id)
		}
	}
}

func textOf(node ast.Node) string {
	switch node := node.(type) {
	case *ast.File:
		return node.GoVersion
	case *ast.Ident:
		return node.Name
	case *ast.UnaryExpr:
		return node.Op.String()
	case *ast.BinaryExpr:
		return node.Op.String()
	case *ast.AssignStmt:
		return node.Tok.String()
	case *ast.BranchStmt:
		return node.Tok.String()
	case *ast.GenDecl:
		return node.Tok.String()
	case *ast.TypeSpec:
		if node.Assign.IsValid() {
			return "="
		}
	case *ast.CallExpr:
		if node.Ellipsis.IsValid() {
			return "..."
		}
	}
	return ""
}

func (d *describer) comments() (comments []Comment) {
	for _, group := range d.file.Comments {
		for _, c := range group.List {
			comments = append(comments, Comment{Start: d.tokens.Offset(c.Pos()), End: d.tokens.Offset(c.End())})
		}
	}
	return comments
}

// resolveNames runs last, since a name may be declared after it's used.
func (d *describer) resolveNames() {
	for id, meant := range d.objects {
		referent := d.referent(meant)
		d.nodes[id].Referent = &referent
	}
}

func (d *describer) referent(meant meaning) Referent {
	object := meant.object
	referent := Referent{Sort: sortOf(object), Level: LevelLocal, Owner: ownerName(meant.owner)}
	if name, ok := object.(*types.PkgName); ok {
		referent.Level, referent.Path = LevelImported, name.Imported().Path()
	} else if object.Pkg() == nil {
		referent.Level = LevelUniverse
	} else if object.Pkg() != d.pkg {
		referent.Level, referent.Path = LevelImported, object.Pkg().Path()
	} else {
		if object.Parent() == d.pkg.Scope() || referent.Sort == SortMember || referent.Sort == SortFunction {
			referent.Level = LevelPackage
		}
		if at, ok := d.nameAt[object.Pos()]; ok {
			referent.DeclaredAt = &at
		}
	}
	return referent
}

var noName = ""

func ownerName(owner types.Type) *string {
	switch owner := types.Unalias(owner).(type) {
	case *types.TypeParam:
		return nil
	case *types.Named:
		declared := owner.Obj()
		name := declared.Name()
		if declared.Pkg() != nil && declared.Parent() == declared.Pkg().Scope() {
			name = declared.Pkg().Path() + "." + name
		}
		return &name
	}
	return &noName
}

func isField(object types.Object) bool {
	variable, ok := object.(*types.Var)
	return ok && variable.IsField()
}

func sortOf(object types.Object) Sort {
	switch object := object.(type) {
	case *types.Var:
		if object.IsField() {
			return SortMember
		}
		return SortVariable
	case *types.Func:
		if object.Signature().Recv() != nil {
			return SortMember
		}
		return SortFunction
	case *types.Const:
		return SortConstant
	case *types.TypeName:
		return SortTypeName
	case *types.Builtin:
		return SortBuiltin
	case *types.Label:
		return SortLabel
	case *types.PkgName:
		return SortPackageName
	}
	return SortNil
}

func (d *describer) addTypes(node ast.Node, described *SyntaxNode) {
	d.noteWantedTypes(node)
	if expr, ok := node.(ast.Expr); ok {
		described.Typing = d.typing(expr)
		if described.Role == RoleArgs || described.Role == RoleResults {
			described.TypeArguments = d.spellings(d.inferredArguments(expr), expr.Pos())
		}
	}
	switch node := node.(type) {
	case *ast.SelectorExpr:
		if selection := d.info.Selections[node]; selection != nil {
			steps, owner := implicitSteps(selection)
			d.owners[node.Sel.Pos()] = owner
			if selection.Kind() != types.MethodExpr {
				described.Selection = steps
			}
		}
	case *ast.CompositeLit:
		for _, element := range node.Elts {
			if pair, ok := element.(*ast.KeyValueExpr); ok {
				if field, ok := pair.Key.(*ast.Ident); ok && isField(d.info.Uses[field]) {
					d.owners[field.Pos()], _ = pointee(d.info.TypeOf(node))
				}
			}
		}
	case *ast.CallExpr:
		described.TypeArguments = d.spellings(d.typeArguments(node.Fun), node.Pos())
	}
}

func (d *describer) typing(expr ast.Expr) *Typing {
	t := d.info.TypeOf(expr)
	if t == nil {
		return nil
	}
	typing := Typing{Mode: ModeValue}
	switch facts := d.info.Types[expr]; {
	case facts.IsType():
		typing.Mode = ModeTypeExpr
	case facts.IsBuiltin():
		typing.Mode = ModeBuiltin
	case facts.IsNil():
		typing.Mode = ModeNil
	case facts.Value != nil:
		typing.Mode = ModeConstant
		if n, isExact := constant.Int64Val(constant.ToInt(facts.Value)); isExact {
			value := int(n)
			typing.Integer = &value
		}
	}
	if basic := d.untypedType(expr); basic != nil {
		t, typing.IsUntyped = types.Default(basic), true
	}
	typing.OwnType = d.typeId(t)
	if wanted := d.wanted[expr]; wanted != nil {
		id := d.typeId(wanted)
		typing.Wanted = &id
	}
	return &typing
}

// untypedType returns the type of an untyped expression, or nil. go/types records only the type
// that such an expression ends up with.
func (d *describer) untypedType(expr ast.Expr) (basic *types.Basic) {
	if known, ok := d.untyped[expr]; ok {
		return known
	}
	switch expr := expr.(type) {
	case *ast.BasicLit:
		basic = types.Typ[literalKinds[expr.Kind]]
	case *ast.Ident:
		if object := d.info.Uses[expr]; object != nil {
			if t, ok := object.Type().(*types.Basic); ok && t.Info()&types.IsUntyped != 0 {
				basic = t
			}
		}
	case *ast.SelectorExpr:
		basic = d.untypedType(expr.Sel)
	case *ast.ParenExpr:
		basic = d.untypedType(expr.X)
	case *ast.UnaryExpr:
		basic = d.untypedType(expr.X)
	case *ast.BinaryExpr:
		switch {
		case expr.Op.Precedence() == token.EQL.Precedence():
			basic = types.Typ[types.UntypedBool]
		case expr.Op == token.SHL || expr.Op == token.SHR:
			if d.untypedType(expr.X) != nil {
				basic = types.Typ[types.UntypedInt]
			}
		default:
			basic = d.widestUntyped(expr.X, expr.Y)
		}
	case *ast.CallExpr:
		if name, ok := ast.Unparen(expr.Fun).(*ast.Ident); ok && d.info.Types[name].IsBuiltin() {
			switch name.Name {
			case "min", "max":
				basic = d.widestUntyped(expr.Args...)
			case "real", "imag", "complex":
				if d.widestUntyped(expr.Args...) != nil {
					basic = types.Typ[types.UntypedFloat]
				}
				if basic != nil && name.Name == "complex" {
					basic = types.Typ[types.UntypedComplex]
				}
			}
		}
	}
	if basic != nil {
		d.untyped[expr] = basic
	}
	return basic
}

var literalKinds = map[token.Token]types.BasicKind{
	token.INT: types.UntypedInt, token.CHAR: types.UntypedRune, token.FLOAT: types.UntypedFloat,
	token.IMAG: types.UntypedComplex, token.STRING: types.UntypedString,
}

func (d *describer) widestUntyped(operands ...ast.Expr) (widest *types.Basic) {
	// From the right, since a long sum is deep on its left.
	for _, operand := range slices.Backward(operands) {
		basic := d.untypedType(operand)
		if basic == nil {
			return nil
		}
		if widest == nil || basic.Kind() > widest.Kind() {
			widest = basic
		}
	}
	return widest
}

// noteWantedTypes records the types that a node's children are implicitly converted to.
func (d *describer) noteWantedTypes(node ast.Node) {
	want := func(expr ast.Expr, t types.Type) { d.wanted[ast.Unparen(expr)] = t }
	switch node := node.(type) {
	case *ast.FuncDecl:
		d.results = d.info.Defs[node.Name].(*types.Func).Signature().Results()
	case *ast.FuncLit:
		d.results = d.info.TypeOf(node).(*types.Signature).Results()
	case *ast.ReturnStmt:
		if len(node.Results) == d.results.Len() {
			for i, result := range node.Results {
				want(result, d.results.At(i).Type())
			}
		}
	case *ast.AssignStmt:
		isShift := node.Tok == token.SHL_ASSIGN || node.Tok == token.SHR_ASSIGN
		if node.Tok != token.DEFINE && !isShift && len(node.Lhs) == len(node.Rhs) {
			for i, target := range node.Lhs {
				want(node.Rhs[i], d.info.Types[target].Type)
			}
		}
	case *ast.ValueSpec:
		if node.Type != nil && len(node.Names) == len(node.Values) {
			t := d.info.TypeOf(node.Type)
			for i, value := range node.Values {
				// The compiler puts nothing in a blank interface, which the values after it could notice.
				if node.Names[i].Name != "_" || !types.IsInterface(t) || i == len(node.Values)-1 {
					want(value, t)
				}
			}
		}
	case *ast.KeyValueExpr:
		if key, ok := node.Key.(*ast.Ident); ok {
			if field, ok := d.info.Uses[key].(*types.Var); ok && field.IsField() {
				want(node.Value, field.Type())
			}
		}
	case *ast.CallExpr:
		function := d.info.Types[node.Fun]
		signature, ok := function.Type.Underlying().(*types.Signature)
		if !ok || !function.IsValue() || d.info.Instances[calledName(node.Fun)].Type != nil {
			return
		}
		last := signature.Params().Len() - 1
		for i, argument := range node.Args {
			t := signature.Params().At(min(i, last)).Type()
			if signature.Variadic() && i >= last && !node.Ellipsis.IsValid() {
				t = t.Underlying().(*types.Slice).Elem()
			}
			want(argument, t)
		}
	}
}

func calledName(function ast.Expr) *ast.Ident {
	switch function := ast.Unparen(function).(type) {
	case *ast.Ident:
		return function
	case *ast.SelectorExpr:
		return function.Sel
	case *ast.IndexExpr:
		return calledName(function.X)
	case *ast.IndexListExpr:
		return calledName(function.X)
	}
	return nil
}

func (d *describer) typeArguments(function ast.Expr) *types.TypeList {
	name := calledName(function)
	called, ok := d.info.Uses[name].(*types.Func)
	if !ok || called.Pkg() != d.pkg {
		return nil
	}
	if receiver := called.Signature().Recv(); receiver != nil {
		t, _ := pointee(receiver.Type())
		if named, ok := types.Unalias(t).(*types.Named); ok {
			return named.TypeArgs()
		}
	}
	return d.info.Instances[name].TypeArgs
}

// inferredArguments returns all of a generic function's type arguments, if some are left unwritten.
func (d *describer) inferredArguments(function ast.Expr) *types.TypeList {
	written := 0
	switch function := function.(type) {
	case *ast.IndexExpr:
		written = 1
	case *ast.IndexListExpr:
		written = len(function.Indices)
	}
	instance := d.info.Instances[calledName(function)]
	if _, ok := instance.Type.(*types.Signature); !ok || instance.TypeArgs.Len() == written {
		return nil
	}
	return instance.TypeArgs
}

func (d *describer) spellings(list *types.TypeList, at token.Pos) (spellings []*Spelling) {
	for t := range list.Types() {
		spellings = append(spellings, d.spelling(t, at))
	}
	return spellings
}

// spelling returns text that means the type t at a position, if the obvious text does.
func (d *describer) spelling(t types.Type, at token.Pos) *Spelling {
	text := types.TypeString(t, func(other *types.Package) string {
		for _, spec := range d.file.Imports {
			if name := d.info.PkgNameOf(spec); name.Imported() == other && name.Name() != "_" {
				return strings.TrimPrefix(name.Name(), ".")
			}
		}
		return ""
	})
	expr, err := parser.ParseExprFrom(d.positions, "type", text, parser.SkipObjectResolution)
	info := newInfo()
	if err != nil || types.CheckExpr(d.positions, d.pkg, at, expr, info) != nil {
		return nil
	}
	if found := info.Types[expr]; !found.IsType() || !types.Identical(found.Type, t) {
		return nil
	}
	spelling := Spelling{Text: text}
	selected := map[*ast.Ident]bool{}
	for node := range ast.Preorder(expr) {
		switch node := node.(type) {
		case *ast.SelectorExpr:
			selected[node.Sel] = true
		case *ast.Ident:
			if object := objectOf(info, node); object != nil {
				spelling.Names = append(spelling.Names, SpelledName{
					Offset: int(node.Pos() - expr.Pos()), Text: node.Name,
					Referent: d.referent(meaning{object: object}), IsSelected: selected[node],
				})
			}
		}
	}
	return &spelling
}

func pointee(t types.Type) (types.Type, bool) {
	if pointer, ok := t.Underlying().(*types.Pointer); ok {
		return pointer.Elem(), true
	}
	return t, false
}

// implicitSteps also returns the type that they lead to, which has the field or the method.
func implicitSteps(selection *types.Selection) (*Selection, types.Type) {
	steps := Selection{IsMethod: selection.Kind() == types.MethodVal, Adjustment: AdjustmentAsIs}
	t, isPointer := pointee(selection.Recv())
	path := selection.Index()
	for _, index := range path[:len(path)-1] {
		field := t.Underlying().(*types.Struct).Field(index)
		steps.Embedded = append(steps.Embedded, Embedded{Name: field.Name(), Owner: ownerName(t)})
		steps.FollowsPointer = steps.FollowsPointer || isPointer
		t, isPointer = pointee(field.Type())
	}
	wantsPointer := false
	if steps.IsMethod {
		_, wantsPointer = pointee(selection.Obj().(*types.Func).Signature().Recv().Type())
	}
	if isPointer && !wantsPointer {
		steps.FollowsPointer, steps.Adjustment = true, AdjustmentPointee
	} else if wantsPointer && !isPointer {
		steps.Adjustment = AdjustmentAddress
	}
	return &steps, t
}

func (d *describer) typeId(t types.Type) int {
	t = types.Unalias(t)
	if id, ok := d.typeIds[t]; ok {
		return id
	}
	described := Type{Shape: shapeOf(t)}
	switch t := t.(type) {
	case *types.Signature:
		described.Parameters, described.Results = d.typeIdsOf(t.Params()), d.typeIdsOf(t.Results())
	case *types.Tuple:
		described.Results = d.typeIdsOf(t)
	}
	key := fmt.Sprint(outline(t), described)
	for _, other := range d.alike[key] {
		if types.Identical(t, other) {
			d.typeIds[t] = d.typeIds[other]
			return d.typeIds[t]
		}
	}
	d.alike[key] = append(d.alike[key], t)
	d.typeIds[t] = len(d.types)
	d.types = append(d.types, described)
	return d.typeIds[t]
}

func (d *describer) typeIdsOf(tuple *types.Tuple) (ids []int) {
	for variable := range tuple.Variables() {
		ids = append(ids, d.typeId(variable.Type()))
	}
	return ids
}

// outline is the same for identical types, and seldom for others.
func outline(t types.Type) string {
	switch t := types.Unalias(t).(type) {
	case *types.Named:
		return t.Obj().Name()
	case interface{ Elem() types.Type }:
		return "[]" + outline(t.Elem())
	}
	return ""
}

func shapeOf(t types.Type) Shape {
	if _, ok := types.Unalias(t).(*types.TypeParam); ok {
		return ShapeParameter
	}
	switch t := t.Underlying().(type) {
	case *types.Basic:
		switch info := t.Info(); {
		case info&types.IsBoolean != 0:
			return ShapeBoolean
		case info&types.IsInteger != 0:
			return ShapeInteger
		case info&types.IsNumeric != 0:
			return ShapeFloat
		case info&types.IsString != 0:
			return ShapeString
		}
	case *types.Pointer:
		if _, ok := t.Elem().Underlying().(*types.Array); ok {
			return ShapeArrayPointer
		}
		return ShapePointer
	case *types.Array:
		return ShapeArray
	case *types.Slice:
		return ShapeSlice
	case *types.Map:
		return ShapeMap
	case *types.Chan:
		return ShapeChannel
	case *types.Signature:
		return ShapeFunction
	case *types.Interface:
		return ShapeInterface
	case *types.Struct:
		return ShapeStructure
	case *types.Tuple:
		return ShapeTuple
	}
	return ShapeOther
}
