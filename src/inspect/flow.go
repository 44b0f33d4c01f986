package inspect

import (
	"go/ast"
	"go/token"
	"go/types"
	"regexp"
)

// A Point and its Ways are part of a function's control flow. flow.stet says what they mean.
type Point struct {
	IsSource bool
	WaysIn   []Way
}

// A Way is taken only for these keys, or else for all but these.
type Way struct {
	From   int
	IsOnly bool
	Keys   []string
}

// A graph builds the control flow of one function, as it matters to one subject.
type graph struct {
	subject
	module   *Module
	set      Set
	switches map[ast.Stmt]int // the point at which each one has read its subject
	points   []Point
	at       int // the point that the next statement starts from
	labels   map[string]int
	jumps    []jump

	assertion assertion // while the condition after one is being added
}

// A jump is where a break, a continue or a fallthrough leads.
type jump struct {
	keyword token.Token
	label   string
	to      int
}

// newGraph returns the flow for a switch's subject, which is in this slot.
func newGraph(s site, p slot) *graph {
	g := &graph{
		subject:  subject{s.unit, p, ast.Unparen(s.subject), s.function, s.unit.findEscaped(s.function), s.program.importsUnsafe()},
		module:   s.program.Module,
		set:      s.set,
		points:   []Point{{IsSource: true}},
		switches: map[ast.Stmt]int{},
		labels:   map[string]int{},
	}
	if literal, isLiteral := s.function.(*ast.FuncLit); isLiteral {
		g.block(literal.Body.List)
	} else {
		g.block(s.function.(*ast.FuncDecl).Body.List)
	}
	return g
}

func (g *graph) newPoint() int {
	g.points = append(g.points, Point{})
	return len(g.points) - 1
}

func (g *graph) link(to int, way Way) {
	way.From = g.at
	g.points[to].WaysIn = append(g.points[to].WaysIn, way)
}

// moveTo goes to a point and carries on from there.
func (g *graph) moveTo(to int) {
	g.link(to, Way{})
	g.at = to
}

// stop carries on from a point that nothing leads to.
func (g *graph) stop() { g.at = g.newPoint() }

// changeIf forgets what's known about the subject.
func (g *graph) changeIf(mayChange bool) {
	if mayChange && !g.points[g.at].IsSource {
		g.at = g.newPoint()
		g.points[g.at].IsSource = true
	}
}

func (g *graph) label(name string) int {
	if _, isKnown := g.labels[name]; !isKnown {
		g.labels[name] = g.newPoint()
	}
	return g.labels[name]
}

func (g *graph) block(stmts []ast.Stmt, jumps ...jump) {
	g.jumps = append(g.jumps, jumps...)
	for i, stmt := range stmts {
		if check, isIf := stmt.(*ast.IfStmt); isIf && i > 0 {
			g.ifStmt(check, stmts[i-1])
		} else {
			g.stmt(stmt, "")
		}
	}
	g.jumps = g.jumps[:len(g.jumps)-len(jumps)]
}

func (g *graph) stmt(stmt ast.Stmt, label string) {
	switch stmt := stmt.(type) {
	case nil:
	case *ast.BlockStmt:
		g.block(stmt.List)
	case *ast.LabeledStmt:
		g.moveTo(g.label(stmt.Label.Name))
		g.stmt(stmt.Stmt, stmt.Label.Name)
	case *ast.IfStmt:
		g.ifStmt(stmt, nil)
	case *ast.ForStmt:
		g.forStmt(stmt, label)
	case *ast.RangeStmt:
		g.rangeStmt(stmt, label)
	case *ast.SwitchStmt:
		g.valueSwitch(stmt, label)
	case *ast.TypeSwitchStmt:
		g.typeSwitch(stmt, label)
	case *ast.SelectStmt:
		g.selectStmt(stmt, label)
	case *ast.BranchStmt:
		g.link(g.destinationOf(stmt), Way{})
		g.stop()
	default:
		g.changeIf(g.isChangedBy(stmt))
		if g.leavesFunction(stmt) {
			g.stop()
		}
	}
}

func (g *graph) ifStmt(stmt *ast.IfStmt, previous ast.Stmt) {
	if stmt.Init != nil {
		g.stmt(stmt.Init, "")
		previous = stmt.Init
	}
	yes, no, end := g.newPoint(), g.newPoint(), g.newPoint()
	g.assertion = g.assertionBefore(stmt.Cond, previous)
	g.branch(stmt.Cond, yes, no)
	g.assertion = assertion{}
	g.at = yes
	g.block(stmt.Body.List)
	g.moveTo(end)
	g.at = no
	g.stmt(stmt.Else, "")
	g.moveTo(end)
}

func (g *graph) forStmt(stmt *ast.ForStmt, label string) {
	g.stmt(stmt.Init, "")
	top, body, post, end := g.newPoint(), g.newPoint(), g.newPoint(), g.newPoint()
	g.moveTo(top)
	if stmt.Cond != nil {
		g.branch(stmt.Cond, body, end)
	} else {
		g.link(body, Way{})
	}
	g.at = body
	g.block(stmt.Body.List, jump{token.BREAK, label, end}, jump{token.CONTINUE, label, post})
	g.moveTo(post)
	g.stmt(stmt.Post, "")
	g.moveTo(top)
	g.at = end
}

func (g *graph) rangeStmt(stmt *ast.RangeStmt, label string) {
	// An iterator or a channel's sender runs between the iterations, and after a break.
	othersMayChange := g.isShared(g.slot)
	switch g.typeOf(stmt.X).Underlying().(type) {
	case *types.Basic, *types.Array, *types.Slice, *types.Map:
		othersMayChange = false
	}

	g.changeIf(g.isChangedBy(stmt.X))
	top, end := g.newPoint(), g.newPoint()
	g.moveTo(top)
	g.link(end, Way{})
	g.changeIf(othersMayChange)
	for _, target := range assignedBy(stmt) {
		g.changeIf(target != nil && (g.isChangedBy(target) || g.isChangedByAssigning(target)))
	}
	g.block(stmt.Body.List, jump{token.BREAK, label, end}, jump{token.CONTINUE, label, top})
	g.moveTo(top)
	g.at = end
	g.changeIf(othersMayChange)
}

func (g *graph) selectStmt(stmt *ast.SelectStmt, label string) {
	g.changeIf(g.isShared(g.slot))
	start, end := g.at, g.newPoint()
	for _, clause := range stmt.Body.List {
		g.at = start
		g.stmt(clause.(*ast.CommClause).Comm, "")
		g.block(clause.(*ast.CommClause).Body, jump{token.BREAK, label, end})
		g.moveTo(end)
	}
	g.at = end
}

// clauses tries each case of a switch in order, by the function try, and then adds their bodies.
func (g *graph) clauses(body *ast.BlockStmt, label string, try func(expr ast.Expr, yes, no int)) {
	clauses := clausesOf(body)
	starts := make([]int, len(clauses)+1)
	for i := range starts {
		starts[i] = g.newPoint()
	}
	end := starts[len(clauses)]
	otherwise := end
	for i, clause := range clauses {
		if clause.List == nil {
			otherwise = starts[i]
		}
		for _, expr := range clause.List {
			next := g.newPoint()
			try(expr, starts[i], next)
			g.at = next
		}
	}
	g.link(otherwise, Way{})

	for i, clause := range clauses {
		g.at = starts[i]
		g.block(clause.Body, jump{token.BREAK, label, end}, jump{token.FALLTHROUGH, "", starts[i+1]})
		g.moveTo(end)
	}
	g.at = end
}

func (g *graph) destinationOf(stmt *ast.BranchStmt) int {
	if stmt.Tok == token.GOTO {
		return g.label(stmt.Label.Name)
	}
	for i := len(g.jumps) - 1; ; i-- { // The type checker has made sure that there's one.
		if j := g.jumps[i]; j.keyword == stmt.Tok && (stmt.Label == nil || stmt.Label.Name == j.label) {
			return j.to
		}
	}
}

var neverReturns = regexp.MustCompile(`^(os\.Exit|runtime\.Goexit` +
	`|(log|\(\*log\.Logger\))\.(Fatal|Panic)(f|ln)?` +
	`|\((\*testing\.common|testing\.TB)\)\.(Fatalf?|FailNow|Skipf?|SkipNow))$`)

func (g *graph) leavesFunction(stmt ast.Stmt) bool {
	switch stmt := stmt.(type) {
	case *ast.ReturnStmt:
		return true
	case *ast.ExprStmt:
		if call, isCall := ast.Unparen(stmt.X).(*ast.CallExpr); isCall {
			callee := g.calleeOf(call)
			function, isFunction := callee.(*types.Func)
			return callee == types.Universe.Lookup("panic") || isFunction && neverReturns.MatchString(function.FullName())
		}
	}
	return false
}
