package inspect

import (
	"go/ast"
	"go/token"
	"slices"
	"sort"
	"strings"
)

// An Opening says where new cases and their imports can go, as byte offsets, and how to write them.
type Opening struct {
	IsGenerated    bool
	CasesAt        int    // the start of a token or a comment
	ImportsAt      int    // the end of one
	Prefix, Suffix string // around a spelling, in a case
	Spellings      []*Spelling
}

// Opening takes the index of one of the survey's switches.
func (survey *Survey) Opening(index int, keys []string) Opening {
	s := survey.sites[index]
	file := s.program.fset.File(s.file.Pos())
	return Opening{
		IsGenerated: ast.IsGenerated(s.file),
		CasesAt:     file.Offset(s.positionForCases(file)),
		ImportsAt:   file.Offset(s.positionForImports(file)),
		Prefix:      s.prefix,
		Suffix:      s.suffix,
		Spellings:   s.spell(keys, survey.newImports),
	}
}

// positionForCases is after every other case, so that those still get what they did.
func (s site) positionForCases(file *token.File) token.Pos {
	clauses := clausesOf(s.body)
	if len(clauses) == 0 {
		return s.body.Rbrace
	}
	last, previousEnd := clauses[len(clauses)-1], s.body.Lbrace
	isFallenInto := false
	if len(clauses) > 1 {
		previous := clauses[len(clauses)-2]
		branch, isBranch := lastStatement(previous).(*ast.BranchStmt)
		isFallenInto, previousEnd = isBranch && branch.Tok == token.FALLTHROUGH, previous.End()
	}

	if last.List == nil && !isFallenInto {
		return s.withCommentAbove(file, last.Pos(), previousEnd)
	}
	if empty, isEmpty := lastStatement(last).(*ast.EmptyStmt); isEmpty && empty.Implicit {
		return clauses[0].Pos() // Only a brace can follow a label that has no statement.
	}
	return s.body.Rbrace
}

// withCommentAbove moves up past the comment lines that start in the same column, as far as the limit.
func (s site) withCommentAbove(file *token.File, pos, limit token.Pos) token.Pos {
	for _, group := range slices.Backward(s.commentsBetween(limit, pos)) {
		for _, comment := range slices.Backward(group.List) {
			above, below := file.PositionFor(comment.Pos(), false), file.PositionFor(pos, false)
			if above.Line == below.Line-1 && above.Column == below.Column {
				pos = comment.Pos()
			}
		}
	}
	return pos
}

// commentsBetween takes the positions of two tokens' edges, so no group is partly between them.
func (s site) commentsBetween(from, to token.Pos) []*ast.CommentGroup {
	indexOf := func(pos token.Pos) int {
		return sort.Search(len(s.file.Comments), func(i int) bool { return s.file.Comments[i].Pos() >= pos })
	}
	return s.file.Comments[indexOf(from):indexOf(to)]
}

// lastStatement looks past stray semicolons and inside labels. It returns nil for an empty clause.
func lastStatement(clause *ast.CaseClause) ast.Stmt {
	for _, stmt := range slices.Backward(clause.Body) {
		if _, isEmpty := stmt.(*ast.EmptyStmt); isEmpty {
			continue
		}
		for {
			labeled, isLabeled := stmt.(*ast.LabeledStmt)
			if !isLabeled {
				return stmt
			}
			stmt = labeled.Stmt
		}
	}
	return nil
}

// positionForImports is after the last import or else the package clause, and any comment on that line.
func (s site) positionForImports(file *token.File) token.Pos {
	end, next := s.file.Name.End(), s.file.FileEnd
	for _, decl := range s.file.Decls {
		if general, isGeneral := decl.(*ast.GenDecl); !isGeneral || general.Tok != token.IMPORT {
			next = decl.Pos()
			break
		}
		end = decl.End()
	}
	for _, group := range s.commentsBetween(end, next) {
		comment := group.List[0]
		isOnSameLine := file.PositionFor(comment.Pos(), false).Line == file.PositionFor(end, false).Line
		if isOnSameLine && strings.HasPrefix(comment.Text, "//") {
			return comment.End()
		}
	}
	return end
}
