// Finds the verbs that are joined on across a phrase, as in "applied in May and so far has no
// answer".
