// Compares paths that start at the module's root.

// The folder's name has no slash at its end.
pub fn is_below(path: Str, folder: Str) -> Bool {
  path.strip_prefix(folder) is some(rest) and rest.starts_with("/")
}

test is_below {
  "old/a.go", "old"      => true
  "old/deep/a.go", "old" => true
  "old", "old"           => false
  "older/a.go", "old"    => false
  "new/old/a.go", "old"  => false
}
