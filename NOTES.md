# Notes

## Open questions
- SPEC.md doesn't name the markup. It's taken to be Markdown.
- SPEC.md doesn't say whether a section has to hold every typed word. Here it does, so that typing more narrows the list.

## Rules that must always hold
1. A phrase that I quote matches only where its words are next to each other and in my order.
2. A section is listed if it has everything that I asked for and nothing that I excluded, and never otherwise.
3. Other things being equal, a match in a heading outranks one in the body.
4. Every excerpt is one continuous piece of its section, and has a match in it.
5. A correction is always a word that the manuals use.
6. When I open a result or hop to a match, that match is on the screen.
7. My manuals are never changed, and nothing outside their folder is read.
