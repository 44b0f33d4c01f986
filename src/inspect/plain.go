package inspect

import (
	"go/ast"
	"go/token"
	"go/types"
	"strings"
)

// A plainForm is a switch as it would be if it were written `switch subject { case …: }`.
type plainForm struct {
	subject        ast.Expr // what it switches on
	cases          []ast.Expr
	body           *ast.BlockStmt
	prefix, suffix string // what the switch as it's written needs around a member, to make a case
}

// plainFormOf returns false for anything but a switch that can be judged.
func (u *unit) plainFormOf(node ast.Node) (_ plainForm, isJudged bool) {
	switch stmt := node.(type) {
	case *ast.TypeSwitchStmt:
		return plainForm{subject: u.withoutAny(assertedBy(stmt)), cases: casesOf(stmt.Body), body: stmt.Body}, true
	case *ast.SwitchStmt:
		plain := plainForm{body: stmt.Body}
		if stmt.Tag != nil {
			plain.subject, plain.cases = u.withoutUnderlying(stmt.Tag), casesOf(stmt.Body)
			if plain.subject != stmt.Tag {
				target, _ := u.conversionIn(stmt.Tag)
				plain.prefix, plain.suffix = types.ExprString(target)+"(", ")"
			}
		} else if u.addComparisons(&plain, casesOf(stmt.Body)...) && plain.subject != nil {
			plain.prefix = types.ExprString(plain.subject) + " == "
		} else {
			return plainForm{}, false
		}
		// A switch on an interface's value compares more than its type.
		return plain, !types.IsInterface(u.typeOf(plain.subject))
	}
	return plainForm{}, false
}

func casesOf(body *ast.BlockStmt) (cases []ast.Expr) {
	for _, clause := range clausesOf(body) {
		cases = append(cases, clause.List...)
	}
	return cases
}

// conversionIn returns the T and the x of a conversion T(x), or else nils.
func (u *unit) conversionIn(expr ast.Expr) (target, operand ast.Expr) {
	if call, isCall := ast.Unparen(expr).(*ast.CallExpr); isCall && u.info.Types[call.Fun].IsType() {
		return ast.Unparen(call.Fun), call.Args[0]
	}
	return nil, nil
}

// withoutUnderlying returns s for a conversion of s to its underlying type, and anything else as it is.
func (u *unit) withoutUnderlying(expr ast.Expr) ast.Expr {
	target, operand := u.conversionIn(expr)
	if target != nil && types.Identical(u.typeOf(target), u.typeOf(operand).Underlying()) {
		return operand
	}
	return expr
}

// withoutAny returns x for any(x) if x is an interface already, and anything else as it is.
func (u *unit) withoutAny(expr ast.Expr) ast.Expr {
	target, operand := u.conversionIn(expr)
	if target == nil || !types.Identical(u.typeOf(target), types.Universe.Lookup("any").Type()) {
		return expr
	}
	t := types.Unalias(u.typeOf(operand))
	if _, isParameter := t.(*types.TypeParam); isParameter || !types.IsInterface(t) {
		return expr
	}
	return operand
}

// addComparisons takes the cases of a switch with no tag. It returns false unless they all just compare
// one subject with constants.
func (u *unit) addComparisons(plain *plainForm, conditions ...ast.Expr) bool {
	for _, condition := range conditions {
		binary, isBinary := ast.Unparen(condition).(*ast.BinaryExpr)
		isAdded := isBinary && (binary.Op == token.LOR && u.addComparisons(plain, binary.X, binary.Y) ||
			binary.Op == token.EQL && u.addEquality(plain, binary.X, binary.Y))
		if !isAdded {
			return false
		}
	}
	return true
}

func (u *unit) addEquality(plain *plainForm, subject, value ast.Expr) bool {
	if u.info.Types[value].Value == nil {
		subject, value = value, subject
	}
	subject = ast.Unparen(subject)
	if plain.subject == nil {
		plain.subject = subject
	}
	plain.cases = append(plain.cases, value)
	return u.info.Types[value].Value != nil && u.areOneVariable(plain.subject, subject)
}

// areOneVariable says whether two expressions are the same variable or field, given that nothing runs
// between them. Neither is a pointer, so p.x and (*p).x can be told from all else without their stars.
func (u *unit) areOneVariable(a, b ast.Expr) bool {
	if p, isSlot := u.slotOf(a); isSlot {
		q, isSlot := u.slotOf(b)
		return isSlot && p.root == q.root && strings.ReplaceAll(p.steps, "*", "") == strings.ReplaceAll(q.steps, "*", "")
	}
	_, isField := a.(*ast.SelectorExpr) // as in orders[i].Status
	return isField && u.info.Types[a].Value == nil && u.onlyReads(a) && types.ExprString(a) == types.ExprString(b)
}

// onlyReads says whether an expression makes nothing new, and runs no other code.
func (u *unit) onlyReads(expr ast.Expr) bool {
	for node := range ast.Preorder(expr) {
		if _, isLiteral := node.(*ast.CompositeLit); isLiteral || u.letsOtherCodeRun(node) {
			return false
		}
	}
	return true
}
