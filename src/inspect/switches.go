package inspect

import (
	"cmp"
	"go/ast"
	"go/types"
	"slices"
	"strings"
)

// A Survey has every switch on a closed set, in the order of the source.
type Survey struct {
	Paths    []string // of the files that were searched
	Sets     []Set
	Flows    [][]Point
	Switches []Switch

	sites      []site                        // one for each of Switches
	newImports map[importName]*types.Package // those that its openings have proposed so far
}

type Switch struct {
	Path         string
	Line, Column int
	Function     string   // the name of the top-level declaration that it's in
	Set          int      // an index into the survey's Sets
	Cases        []string // the keys of the members that a case matches
	HasDefault   bool
	Flow, Point  int // an index into the survey's Flows, and one into that
}

// A site is a switch statement, and where it stands.
type site struct {
	program  *program
	unit     *unit
	file     *ast.File
	owner    ast.Node // the top-level function or spec
	function ast.Node
	stmt     ast.Stmt
	plainForm
	set Set
}

func (m *Module) Survey() *Survey {
	survey := &Survey{Paths: m.paths, newImports: map[importName]*types.Package{}}
	type seenFrom struct {
		*program
		types.Type
	}
	indexes := map[seenFrom]int{}
	for _, s := range m.sites() {
		subjectType := originalOf(s.unit.typeOf(s.subject))
		index, isKnown := indexes[seenFrom{s.program, subjectType}]
		if !isKnown {
			set, isClosed := s.program.setOf(subjectType)
			if !isClosed {
				continue
			}
			index = len(survey.Sets)
			indexes[seenFrom{s.program, subjectType}] = index
			survey.Sets = append(survey.Sets, set)
		}
		s.set = survey.Sets[index]
		survey.sites = append(survey.sites, s)
		survey.Switches = append(survey.Switches, m.describe(s, index))
	}
	survey.addFlows()
	return survey
}

// addFlows builds one flow for all of a function's switches on the same slot. With one for each, a
// long generated function would take gigabytes.
func (survey *Survey) addFlows() {
	type flowKey struct {
		function ast.Node
		slot
	}
	type flow struct {
		index  int
		points map[ast.Stmt]int
	}
	flows := map[flowKey]flow{}

	// The first is for a call or an index, which can give something else each time.
	survey.Flows = [][]Point{{{IsSource: true}}}
	for i, s := range survey.sites {
		p, isSlot := s.unit.slotOf(s.subject)
		if !isSlot {
			continue
		}
		key := flowKey{s.function, p}
		if _, isBuilt := flows[key]; !isBuilt {
			g := newGraph(s, p)
			flows[key] = flow{len(survey.Flows), g.switches}
			survey.Flows = append(survey.Flows, g.points)
		}
		survey.Switches[i].Flow, survey.Switches[i].Point = flows[key].index, flows[key].points[s.stmt]
	}
}

func (m *Module) sites() []site {
	var sites []site
	for _, p := range append([]*program{m.withoutTests}, m.tests...) {
		for _, u := range p.units {
			for _, file := range u.files {
				if p.switchesAreIn(file) {
					sites = append(sites, p.sitesIn(u, file)...)
				}
			}
		}
	}
	slices.SortFunc(sites, func(a, b site) int { return cmp.Compare(a.stmt.Pos(), b.stmt.Pos()) })
	return sites
}

func (p *program) sitesIn(u *unit, file *ast.File) (sites []site) {
	for _, owner := range topLevelOf(file) {
		inspectWithFunction(owner, func(node, function ast.Node) {
			if plain, isJudged := u.plainFormOf(node); isJudged {
				sites = append(sites, site{p, u, file, owner, function, node.(ast.Stmt), plain, Set{}})
			}
		})
	}
	return sites
}

// topLevelOf returns a file's functions, and each spec of its other declarations.
func topLevelOf(file *ast.File) (nodes []ast.Node) {
	for _, decl := range file.Decls {
		if block, isBlock := decl.(*ast.GenDecl); isBlock {
			for _, spec := range block.Specs {
				nodes = append(nodes, spec)
			}
		} else {
			nodes = append(nodes, decl)
		}
	}
	return nodes
}

// nameOf returns f for a function, T.m for a method, and a for `var a, b = …`.
func nameOf(owner ast.Node) string {
	function, isFunction := owner.(*ast.FuncDecl)
	if isFunction && function.Recv != nil {
		return firstName(function.Recv.List[0].Type) + "." + function.Name.Name
	}
	return firstName(owner)
}

func firstName(root ast.Node) string {
	for node := range ast.Preorder(root) {
		if name, isName := node.(*ast.Ident); isName {
			return name.Name
		}
	}
	panic("every declaration and receiver has a name")
}

// assertedBy returns the x of `switch x.(type)` or `switch v := x.(type)`.
func assertedBy(stmt *ast.TypeSwitchStmt) ast.Expr {
	if assign, isAssign := stmt.Assign.(*ast.AssignStmt); isAssign {
		return assign.Rhs[0].(*ast.TypeAssertExpr).X
	}
	return stmt.Assign.(*ast.ExprStmt).X.(*ast.TypeAssertExpr).X
}

// typeOf never returns nil. An expression has no type if it's blank, or comes from C.
func (u *unit) typeOf(expr ast.Expr) types.Type {
	if t := u.info.TypeOf(expr); t != nil {
		return t
	}
	return types.Typ[types.Invalid]
}

// lastName returns Paid for Paid or order.Paid.
func lastName(expr ast.Expr) string {
	text := types.ExprString(ast.Unparen(expr))
	return text[strings.LastIndex(text, ".")+1:]
}

func clausesOf(body *ast.BlockStmt) []*ast.CaseClause {
	clauses := make([]*ast.CaseClause, len(body.List))
	for i, clause := range body.List {
		clauses[i] = clause.(*ast.CaseClause)
	}
	return clauses
}

func (m *Module) describe(s site, index int) Switch {
	position := m.fset.PositionFor(s.stmt.Pos(), false) // A //line comment mustn't move it.
	described := Switch{
		Path:     position.Filename,
		Line:     position.Line,
		Column:   position.Column,
		Function: nameOf(s.owner),
		Set:      index,
	}
	for _, clause := range clausesOf(s.body) {
		described.HasDefault = described.HasDefault || clause.List == nil
	}
	switch members := s.set.Members.(type) {
	case *Group:
		described.Cases = s.keysOfValues()
	case *Family:
		described.Cases = m.keysTakenBy(s.caseTypes(), members, members.sealed.isCaseFor)
	}
	return described
}

// keysOfValues returns a key for each case that's constant.
func (s site) keysOfValues() (keys []string) {
	for _, expr := range s.cases {
		if value := s.unit.info.Types[expr].Value; value != nil {
			keys = append(keys, constantKey(value, lastName(s.unit.withoutUnderlying(expr))))
		}
	}
	return keys
}

// caseTypes leaves out nil.
func (s site) caseTypes() (list []types.Type) {
	for _, expr := range s.cases {
		if matched := s.unit.info.Types[expr]; matched.IsType() {
			list = append(list, matched.Type)
		}
	}
	return list
}
