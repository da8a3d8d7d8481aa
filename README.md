# braces

Folds lists of similar names into brace expressions such as `rack{1..4}-node{01..16}`, and counts or
lists the names in such an expression without building them all at once.
