# Notes

## Rules that must always hold
1. A phrase that I quote matches only where its words are next to each other and in my order.
2. A section is listed exactly when it and its trail together have everything that I asked for and nothing that I excluded, and it has a match of its own.
3. Headings with all of my query come first, then headings that have some of it and whose trails have the rest, and then every other section. Moving a match from a section's body into its heading puts it above a section that's otherwise the same, trail included.
4. Every excerpt is one continuous piece of its section, and has a match in it.
5. A correction is always a word that the manuals use.
6. When I open a result or hop to a match, that match is on the screen, however long its paragraph.
7. My manuals are never changed, and nothing outside their folder is read.
8. Every character of a .txt file, apart from a heading's underline and blank space, is on its page in the order written, and every word of it can be found.
9. A section is never left out, or ranked lower, because it lacks a word that was skipped. Every such word is named under the search box, as far as that line has room.
10. Stars right after `)`, `]` or `}` never start emphasis. Nor do those right after a word or a number, in a script that puts spaces between its words.
11. Nothing is excluded unless I typed a minus at the query's start or after a space.
12. No line inside a closed `<pre>` or comment that starts a line is a heading.

## Other rules
Searching:
- Only a single minus excludes, so `--force` looks for "force". To look for -40, quote it. An exclusion is always exact.
- A minus, or a run of them, right after a closing quote joins the quote and the word or quote that follows into one phrase. So `"O"-ring` finds "O-rings", and `"O"-"ring"` finds only "O-ring".
- A quote that isn't closed runs to the end of the query. Curly quotes work too. The mark in `1/2"` means inches, and doesn't open one.
- A small word is in plain letters, unlike `thé` and `à`, and any kind of space sets it apart. It's skipped or kept at each place where it's typed, so `the boiler the` skips just the first, and any quote keeps it, even one that's excluded or isn't closed. One that's kept, as the last thing typed or with spaces around it between quotes, still counts as small, so `what is the` skips nothing.
- A phrase may cross punctuation or a line's end inside a paragraph, but not the end of a heading, a paragraph, a list item, a table's cell or a line of code.
- In Chinese, Japanese, Thai, Lao, Khmer and Burmese, each character counts as a word.
- A section runs to the next heading of any level. Text above the first heading is a section too.
- In a score, only the words that don't match make a heading long.
- A body's best passage is the 18 words that have the most of the query. A term counts there even if the trail has it too.
- An excerpt comes from the body unless only the heading matches. It shows " · " where two blocks meet, and "…" where it cuts one.
- A correction is offered for each word that no manual has: within one typo from three characters up, and two from six. Numbers aren't corrected.

On the screen:
- n and p visit the matches in the whole page, including a page that a link led to, and go around at the ends.
- A heading with no text, such as a picture with no description, counts in a trail, but a result's row leaves it out. The outline shows it as "(untitled)".
- In a result's row, the page's title stands in for a section's own heading if it has none, or one with no text.
- If the window's top row is blank, the outline starts on the section of the first row that isn't.
- In the outline, Home and End choose too, q quits, and the page's other keys do nothing. An indent gives way if it would push its heading off a narrow screen.
- A link can lead only to a loaded page. Its path is relative to its page, or to the top folder if it starts with a slash, and x or x.html finds x.md. A folder such as x/ finds its index.md or README.md, or else x.md. Anchors are named as on GitHub.
- A link that leads nowhere says so. One whose heading is missing says so and opens the page's top.

Markdown:
- What's understood is headings, paragraphs, lists, quotes, code, tables, rules, emphasis, links and six common entities. A picture shows its description, front matter, links' definitions and the rest of an opening fence's line are hidden, and HTML is shown as written. A forced line break is a space, and keeps its backslash if it has one.
- Front matter starts with `---` and a setting, and ends at `---` or `...`. If any line between doesn't look like YAML, all of it is shown.
- A `<pre>` or a comment starts a line if only an indent and the marks of items and quotes come before it, unless that line is code already. It runs to the first line that closes it, even past the end of its item or quote, and then its later lines keep their indents and marks.
- An underline needs at least two marks, and has to be inside the same list item or quote as its text. Otherwise it's ordinary text, or a rule if it has three dashes or more.
- A line of bars and dashes starts a table only if each of its cells has a dash and the line above has a bar. Otherwise it's ordinary text.
- A fence may be indented as code under a sentence, and then ends where that indent does. `~~~ ~~~` opens no fence, but `~~~ ~/.profile` does.
- A list item needs some text on its marker's line, or the marker is read as ordinary text.
- A step that repeats a number is counted up from it, and so are later ones until they're ahead of the count, so 1, 2, 2, 3 is shown as 1, 2, 3, 4. The count starts again after a fault number. A step's number isn't searched, even if it's counted up to 100.
- A fault number is the first word of whatever its item starts with, even a heading, a table or another list, but it isn't part of a heading's anchor. On a screen that's too narrow for its margin, it goes on a row above the item.
- After a word, a number or a closing bracket of any shape, two stars don't end emphasis before a number, even one with a sign (`+`, `-` or `−`), a leading point or both. Nor does one star before a word, a number or an opening bracket, unless the emphasis is all letters, as in \*un\*likely. An underscore inside a word never starts emphasis.
- In a link's or a definition's target, a backslash before ASCII punctuation stands for that punctuation, and any other is kept.

Plain text:
- A .txt file keeps its blank lines, except at its top and its end, and a heading has at least one on each side. A line of nothing but spaces, of any kind, is blank.
- A heading and its underline may be indented, and the heading is drawn without its indent. The rest of a line that wraps isn't indented. An excerpt shows a line's end and the next line's indent as one space.

Loading:
- The folder is read once, at the start. Names that begin with a dot are ignored.
- Symbolic links, files that can't be read and files with a NUL byte (such as UTF-16) are skipped. Other bytes that aren't UTF-8 are shown as U+FFFD. The first screen counts all of these, and standard error names them.
- In a file that has no LF, each CR ends a line. In any other, a CR by itself is a space.
- Tab stops are four characters apart, a form feed is a space, and another control character is shown as ?.
- It exits with 1 if the folder can't be listed or has no manuals, or if there's no terminal.
