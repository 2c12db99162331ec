# Who Gets the Last Word

A printable folding card in which three sisters' cut-out flaps correct one holiday story, with a
different telling for every folding order.
