package inspect

import (
	"fmt"
	"go/ast"
	"go/token"
	"go/types"
	"strings"
)

// A slot is a variable, or something that's reached from one by fields and pointers.
type slot struct {
	root       *types.Var
	steps      string
	isIndirect bool
}

func (u *unit) slotOf(expr ast.Expr) (p slot, isSlot bool) {
	switch expr := ast.Unparen(expr).(type) {
	case *ast.Ident:
		p.root, isSlot = u.info.ObjectOf(expr).(*types.Var)
	case *ast.StarExpr:
		p, isSlot = u.slotOf(expr.X)
		p.steps += "*"
		p.isIndirect = true
	case *ast.SelectorExpr:
		selection := u.info.Selections[expr]
		if selection == nil { // It's another package's name.
			return u.slotOf(expr.Sel)
		}
		p, isSlot = u.slotOf(expr.X)
		isSlot = isSlot && selection.Kind() == types.FieldVal
		p.isIndirect = p.isIndirect || selection.Indirect()
		for _, index := range selection.Index() {
			p.steps += fmt.Sprint(index, ".")
		}
	}
	return p, isSlot
}

// A subject is the slot that a switch looks at. It says what can change the value that's there, and
// answers yes when in doubt, since a needless case does less harm than a hidden omission.
type subject struct {
	*unit
	slot
	expr        ast.Expr
	function    ast.Node
	escaped     map[*types.Var]bool
	mayBeUnsafe bool
}

// findEscaped returns the variables whose address a function takes, or that its closures assign.
func (u *unit) findEscaped(function ast.Node) map[*types.Var]bool {
	escaped := map[*types.Var]bool{}
	escape := func(expr ast.Expr) {
		if p, isSlot := u.slotOf(u.outsideArrays(expr)); isSlot {
			escaped[p.root] = true
		}
	}
	inspectWithFunction(function, func(node, inner ast.Node) {
		switch node := node.(type) {
		case *ast.UnaryExpr:
			if node.Op == token.AND {
				escape(node.X)
			}
		case *ast.SliceExpr:
			if u.isArray(node.X) {
				escape(node.X)
			}
		case *ast.SelectorExpr:
			if selection := u.info.Selections[node]; selection != nil && hasPointerReceiver(selection.Obj()) {
				escape(node.X)
			}
		}
		if inner != function {
			for _, target := range assignedBy(node) {
				escape(target)
			}
		}
	})
	return escaped
}

// outsideArrays returns v.list for v.list[0].x, if that's an array. From the address of any part of v,
// unsafe code can get to the rest.
func (u *unit) outsideArrays(expr ast.Expr) ast.Expr {
	outermost := expr
	for {
		switch part := ast.Unparen(expr).(type) {
		case *ast.SelectorExpr:
			expr = part.X
		case *ast.IndexExpr:
			if !u.isArray(part.X) {
				return outermost
			}
			expr, outermost = part.X, part.X
		default:
			return outermost
		}
	}
}

func (u *unit) isArray(expr ast.Expr) bool {
	_, isArray := u.typeOf(expr).Underlying().(*types.Array)
	return isArray
}

func hasPointerReceiver(object types.Object) bool {
	method, isMethod := object.(*types.Func)
	if !isMethod || method.Signature().Recv() == nil {
		return false
	}
	_, isPointer := namedOf(method.Signature().Recv().Type())
	return isPointer
}

// assignedBy returns what this node itself gives a value to. A range's key or value may be nil.
func assignedBy(node ast.Node) []ast.Expr {
	switch node := node.(type) {
	case *ast.AssignStmt:
		return node.Lhs
	case *ast.IncDecStmt:
		return []ast.Expr{node.X}
	case *ast.RangeStmt:
		return []ast.Expr{node.Key, node.Value}
	case *ast.ValueSpec:
		names := make([]ast.Expr, len(node.Names))
		for i, name := range node.Names {
			names[i] = name
		}
		return names
	}
	return nil
}

// isShared says whether code that doesn't name a slot could change it.
func (s subject) isShared(p slot) bool {
	isLocal := s.function.Pos() <= p.root.Pos() && p.root.Pos() < s.function.End()
	return p.isIndirect || !isLocal || s.escaped[p.root]
}

func (s subject) is(expr ast.Expr) bool {
	p, isSlot := s.slotOf(expr)
	return isSlot && p == s.slot
}

// isChangedBy takes an expression, or a statement that has no others inside it.
func (s subject) isChangedBy(root ast.Node) (isChanged bool) {
	ast.Inspect(root, func(node ast.Node) bool {
		for _, target := range assignedBy(node) {
			isChanged = isChanged || s.isChangedByAssigning(target)
		}
		isChanged = isChanged || s.letsOtherCodeRun(node) && s.isShared(s.slot)
		_, isClosure := node.(*ast.FuncLit)
		return !isChanged && !isClosure
	})
	return isChanged
}

func (s subject) isChangedByAssigning(target ast.Expr) bool {
	p, isSlot := s.slotOf(target)
	if isSlot && p.root == s.root && strings.HasPrefix(s.steps, p.steps) {
		return true
	}
	name, isName := target.(*ast.Ident)
	_, isDeclared := s.info.Defs[name] // The v of a type switch is there, with no object.
	isFresh := isDeclared || isName && name.Name == "_"
	if target == nil || isFresh || isSlot && !s.isShared(p) {
		return false
	}
	return s.isShared(s.slot) && !s.isAnotherScalarField(target)
}

// Setting a.Total can't change a.Status. Nor can it change b.Status, unless unsafe code made a or b.
func (s subject) isAnotherScalarField(target ast.Expr) bool {
	field, isField := target.(*ast.SelectorExpr)
	watched, isWatchingField := s.expr.(*ast.SelectorExpr)
	_, isScalar := s.typeOf(target).Underlying().(*types.Basic)
	return isScalar && isField && isWatchingField && field.Sel.Name != watched.Sel.Name && (!s.mayBeUnsafe || s.isBeside(target))
}

// isBeside says whether a field is in the same struct as the subject, by the same path.
func (s subject) isBeside(field ast.Expr) bool {
	holder := func(p slot) string { return strings.TrimRight(strings.TrimSuffix(p.steps, "."), "0123456789") }
	p, isSlot := s.slotOf(field)
	return isSlot && p.root == s.root && holder(p) == holder(s.slot)
}

func (u *unit) letsOtherCodeRun(node ast.Node) bool {
	switch node := node.(type) {
	case *ast.CallExpr:
		callee := u.calleeOf(node)
		isSize := callee == types.Universe.Lookup("len") || callee == types.Universe.Lookup("cap")
		return !isSize && !u.info.Types[node.Fun].IsType()
	case *ast.UnaryExpr:
		return node.Op == token.ARROW
	case *ast.SendStmt:
		return true
	}
	return false
}

// calleeOf returns what a call names, or nil.
func (u *unit) calleeOf(call *ast.CallExpr) types.Object {
	switch callee := ast.Unparen(call.Fun).(type) {
	case *ast.Ident:
		return u.info.Uses[callee]
	case *ast.SelectorExpr:
		return u.info.Uses[callee.Sel]
	}
	return nil
}
