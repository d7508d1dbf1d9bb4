# Notes

## Open questions
- **What form does the table layout take?** SPEC.md doesn't say. It's a file of `CREATE TABLE` statements, since a database can print one.
- **Which database and driver does the registry use?** Unknown, so the SQL is what PostgreSQL, MySQL and SQLite mostly share, with every DB-API style of placeholder.
- **What is a proposed change?** Some columns or whole tables. Dropping, renaming and retyping a column all give the same list.
- **Is a query that names something outside the layout unchecked?** Yes, since that may be a view over the column that changes.

## Rules that must always hold
1. A function that reads or writes a column is on that column's impact list, and one that has nothing to do with it isn't listed as affected.
2. A query that can't be reconstructed or parsed is on every impact list, as unchecked.
3. A query that selects every column counts as reading each one.
4. An ambiguous column name is reported with all its candidates, and is never settled by a guess.
5. A call that passes more or fewer arguments than its query has placeholders is never passed as correct.
6. The application is only read. None of it is run or changed.
