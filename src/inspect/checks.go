package inspect

import (
	"go/ast"
	"go/constant"
	"go/token"
	"go/types"
	"slices"
)

// split sends the members that have these keys one way, and the rest the other.
func (g *graph) split(keys []string, yes, no int) {
	g.link(yes, Way{IsOnly: true, Keys: keys})
	g.link(no, Way{Keys: keys})
}

// fork is for a test that says nothing about the subject.
func (g *graph) fork(test ast.Expr, yes, no int) {
	g.changeIf(g.isChangedBy(test))
	g.link(yes, Way{})
	g.link(no, Way{})
}

func (g *graph) branch(condition ast.Expr, yes, no int) {
	switch condition := ast.Unparen(condition).(type) {
	case *ast.Ident:
		if g.assertion.ok == g.info.Uses[condition] {
			g.splitByType(g.assertion.asserted, yes, no)
			return
		}
	case *ast.UnaryExpr:
		if condition.Op == token.NOT {
			g.branch(condition.X, no, yes)
			return
		}
	case *ast.BinaryExpr:
		if condition.Op == token.LAND || condition.Op == token.LOR {
			second := g.newPoint()
			if condition.Op == token.LAND {
				g.branch(condition.X, second, no)
			} else {
				g.branch(condition.X, yes, second)
			}
			g.at = second
			g.branch(condition.Y, yes, no)
			return
		}
		if g.compare(condition.X, condition.Op, condition.Y, yes, no) {
			return
		}
	}
	g.fork(condition, yes, no)
}

var mirrored = map[token.Token]token.Token{
	token.EQL: token.EQL, token.NEQ: token.NEQ,
	token.LSS: token.GTR, token.GTR: token.LSS,
	token.LEQ: token.GEQ, token.GEQ: token.LEQ,
}

// compare adds the ways out of a comparison of the subject with a constant or nil, if this is one.
func (g *graph) compare(left ast.Expr, op token.Token, right ast.Expr, yes, no int) bool {
	if !g.is(left) {
		left, op, right = right, mirrored[op], left
	}
	other := g.info.Types[right]
	group, isGroup := g.set.Members.(*Group)
	var keys []string
	switch {
	case !g.is(left):
		return false
	case other.IsNil(): // No member is nil.
	case other.Value == nil || other.Value.Kind() == constant.Unknown:
		return false
	case !isGroup || group.hasUnknownValues:
		return false
	case op == token.EQL || op == token.NEQ:
		keys = []string{other.Value.ExactString()}
	default:
		for _, member := range group.Constants {
			if constant.Compare(member.object.Val(), op, other.Value) {
				keys = append(keys, member.Key)
			}
		}
	}
	if op == token.NEQ {
		yes, no = no, yes
	}
	g.split(keys, yes, no)
	return true
}

func (g *graph) valueSwitch(stmt *ast.SwitchStmt, label string) {
	g.stmt(stmt.Init, "")
	if stmt.Tag == nil {
		g.switches[stmt] = g.at
		g.clauses(stmt.Body, label, g.branch)
		return
	}
	g.changeIf(g.isChangedBy(stmt.Tag))
	g.switches[stmt] = g.at

	// The tag is read once, so if a case changes the subject, later cases compare its old value.
	isSteady := !slices.ContainsFunc(casesOf(stmt.Body), func(expr ast.Expr) bool { return g.isChangedBy(expr) })
	g.clauses(stmt.Body, label, func(expr ast.Expr, yes, no int) {
		if !isSteady || !g.compare(g.withoutUnderlying(stmt.Tag), token.EQL, expr, yes, no) {
			g.fork(expr, yes, no)
		}
	})
}

func (g *graph) typeSwitch(stmt *ast.TypeSwitchStmt, label string) {
	g.stmt(stmt.Init, "")
	g.changeIf(g.isChangedBy(stmt.Assign) || g.isDeclaredBy(stmt))
	g.switches[stmt] = g.at
	// A clause's type says which member an interface holds, but nothing about a constant's value.
	_, isFamily := g.set.Members.(*Family)
	isOnSubject := isFamily && (g.is(g.withoutAny(assertedBy(stmt))) || g.isDeclaredBy(stmt) && g.steps == "")
	g.clauses(stmt.Body, label, func(expr ast.Expr, yes, no int) {
		if isOnSubject {
			g.splitByType(expr, yes, no)
		} else {
			g.fork(expr, yes, no)
		}
	})
}

// splitByType is for a test of the subject's type, so the subject has to be an interface.
func (g *graph) splitByType(asserted ast.Expr, yes, no int) {
	t, family := g.typeOf(asserted), g.set.Members.(*Family)
	keys := g.module.keysTakenBy([]types.Type{t}, family, candidate.isMatchedBy)
	g.link(no, Way{Keys: keys})
	if dependsOnParameter(t) || dependsOnParameter(g.typeOf(g.expr)) { // It may match others too.
		g.link(yes, Way{})
		return
	}

	// It may match just some of the instances that a stand-in is for.
	g.link(yes, Way{IsOnly: true, Keys: slices.Concat(keys, g.module.keysPartlyTakenBy(t, family))})
}

// An assertion is a statement `_, ok := subject.(T)`.
type assertion struct {
	ok       types.Object
	asserted ast.Expr
}

// assertionBefore returns the assertion in this statement, if its ok will still tell the truth about the
// subject throughout the condition that comes straight after it. Otherwise its fields are nil.
func (g *graph) assertionBefore(condition ast.Expr, stmt ast.Stmt) assertion {
	assign, isAssign := stmt.(*ast.AssignStmt)
	if !isAssign || len(assign.Lhs) != 2 || len(assign.Rhs) != 1 {
		return assertion{}
	}
	assert, isAssert := ast.Unparen(assign.Rhs[0]).(*ast.TypeAssertExpr)
	ok, isSlot := g.slotOf(assign.Lhs[1])
	if !isAssert || !g.is(assert.X) || !isSlot || ok.steps != "" || g.isShared(ok) ||
		g.isChangedBy(stmt) || g.isChangedBy(condition) {
		return assertion{}
	}
	return assertion{ok.root, assert.Type}
}

// isDeclaredBy says whether the subject's variable is the v of this `switch v := x.(type)`.
func (g *graph) isDeclaredBy(stmt *ast.TypeSwitchStmt) bool {
	return slices.ContainsFunc(stmt.Body.List, func(clause ast.Stmt) bool { return g.info.Implicits[clause] == g.root })
}
