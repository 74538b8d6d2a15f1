# Notes

## Open questions about the spec
- **May a word of the product be dropped?** Here it never is, unless it's a repetition. The program
  can't tell that "Couro Sintético" mustn't become "Couro", so it reports such a title instead.
- **What if a fact's attribute field already says something else?** Here the fact stays in the
  title. Otherwise a black shirt whose field says "Azul" would be listed as blue.
- **What if a category has no line of required facts?** Here all of its facts are required.
- **What is the limit?** The spec gives none. It's 60 characters unless `--limit` says otherwise.

## Rules that must always hold
1. A title that already fits is never touched, and nor is anything else that I typed in the catalog.
2. Every edited title fits the limit.
3. An edited title still says what the product is, and keeps the facts that its category requires.
4. A number stays beside its unit.
5. Two different titles never become identical.
6. A fact that leaves a title is copied into its attribute field, if that's empty.
7. A title that can't be shortened safely is left whole, and I'm told about it.
