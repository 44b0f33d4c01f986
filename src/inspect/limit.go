package inspect

import (
	"go/ast"
	"go/build"
	"go/build/constraint"
	"go/token"
	"io"
	"path"
	"slices"
	"strings"
)

// A limit is what ties a file to some builds. It's the zero value for a file that has none.
type limit struct {
	platform  string // the system and the architecture in its name
	buildLine string
}

// limits has the limit of each file that has been parsed, even in the standard library.
type limits map[*token.File]limit

func (l limits) add(fset *token.FileSet, syntax *ast.File) {
	file := fset.File(syntax.Pos())
	l[file] = limit{platformOf(path.Base(file.Name())), buildLineOf(syntax)}
}

// platformOf returns the words of a file's name that a build needs as tags. Go's lists of systems and
// architectures are private, so it tries a build without each word.
func platformOf(name string) string {
	context := build.Context{OpenFile: func(string) (io.ReadCloser, error) {
		return io.NopCloser(strings.NewReader("package p")), nil
	}}
	words := strings.FieldsFunc(name, func(c rune) bool { return c == '_' || c == '.' })
	slices.Sort(words)
	words = slices.Compact(words)

	var needed []string
	for i, word := range words {
		context.BuildTags = slices.Concat(words[:i], words[i+1:])
		if isBuilt, _ := context.MatchFile("", name); !isBuilt { // Only the source could give an error.
			needed = append(needed, word)
		}
	}
	return strings.Join(needed, " ")
}

// buildLineOf returns a file's //go:build line, or else its older // +build lines, in one spelling.
func buildLineOf(syntax *ast.File) string {
	var older constraint.Expr
	readsOlder := true // Go does until the package's own comment, or a /* comment.
	for _, group := range syntax.Comments {
		if group.Pos() > syntax.Package {
			break
		}
		isBlock := func(comment *ast.Comment) bool { return strings.HasPrefix(comment.Text, "/*") }
		readsOlder = readsOlder && group != syntax.Doc && !slices.ContainsFunc(group.List, isBlock)
		for _, comment := range group.List {
			switch line, err := constraint.Parse(comment.Text); {
			case err != nil: // It's an ordinary comment.
			case constraint.IsGoBuild(comment.Text):
				return line.String()
			case readsOlder && older == nil:
				older = line
			case readsOlder:
				older = &constraint.AndExpr{X: older, Y: line}
			}
		}
	}
	if older == nil {
		return ""
	}
	return older.String()
}
