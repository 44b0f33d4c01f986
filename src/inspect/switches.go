package inspect

import (
	"cmp"
	"go/ast"
	"go/types"
	"slices"
)

// A Survey has every switch on a closed set, in the order of the source.
type Survey struct {
	Sets     []Set
	Switches []Switch
}

type Switch struct {
	Path         string
	Line, Column int
	Set          int      // an index into the survey's Sets
	Cases        []string // the keys of the members that a case matches
}

// A site is a switch statement, and where it stands.
type site struct {
	unit    *unit
	file    *ast.File
	stmt    ast.Stmt
	subject ast.Expr // what it switches on
	clauses []*ast.CaseClause
}

func (m *Module) Survey() Survey {
	var survey Survey
	indexes := map[types.Type]int{}
	for _, s := range m.sites() {
		subjectType := types.Unalias(s.unit.info.TypeOf(s.subject))
		index, isKnown := indexes[subjectType]
		if !isKnown {
			set, isClosed := m.setOf(subjectType)
			if !isClosed {
				continue
			}
			index = len(survey.Sets)
			indexes[subjectType] = index
			survey.Sets = append(survey.Sets, set)
		}
		survey.Switches = append(survey.Switches, m.describe(s, index))
	}
	return survey
}

func (m *Module) sites() []site {
	var sites []site
	for _, u := range m.units {
		for _, file := range u.files {
			ast.Inspect(file, func(node ast.Node) bool {
				if stmt, isSwitch := node.(*ast.SwitchStmt); isSwitch && stmt.Tag != nil {
					sites = append(sites, site{u, file, stmt, stmt.Tag, clausesOf(stmt.Body)})
				}
				return true
			})
		}
	}
	slices.SortFunc(sites, func(a, b site) int { return cmp.Compare(a.stmt.Pos(), b.stmt.Pos()) })
	return sites
}

func clausesOf(body *ast.BlockStmt) []*ast.CaseClause {
	clauses := make([]*ast.CaseClause, len(body.List))
	for i, clause := range body.List {
		clauses[i] = clause.(*ast.CaseClause)
	}
	return clauses
}

func (m *Module) describe(s site, set int) Switch {
	position := m.fset.PositionFor(s.stmt.Pos(), false) // A //line comment mustn't move it.
	described := Switch{Path: position.Filename, Line: position.Line, Column: position.Column, Set: set}
	for _, clause := range s.clauses {
		for _, expr := range clause.List {
			if value := s.unit.info.Types[expr].Value; value != nil {
				described.Cases = append(described.Cases, value.ExactString())
			}
		}
	}
	return described
}
