# helpsearch

Searches a folder of manuals as you type, with no connection. It ranks their sections, shows an excerpt of each, and opens the page at the passage that matches best.

    stet build
    tmp/main sample

It reads the .md, .markdown and .txt files in the folder and below it, in UTF-8. Two million words take about a second and 120 MB to load, and a key then takes up to about a tenth of a second.

A file must be named .md or .markdown to be read as Markdown. There, a list's number that's written with three digits or more is a fault number: it's shown as written, never counted up, and searched as its item's first word. From a line that starts with `<!--` or a `<pre>` tag, in any case and with any attributes, through the later line that closes it, every line is shown as written and searched as code is.

A .txt file is plain text:
- Each line is shown as it's written, on a row of its own, and wraps if it's too wide.
- A heading is a line that has a word in it, has no such line right above it, and is underlined by three or more `=`, `-` or `~`, for levels one, two and three. There's no other markup.
- A paragraph runs to a blank line or a heading, and a phrase may cross a line's end inside one.

## Searching
Case, accents and punctuation are ignored. Try these on the sample:

| Type | To find the sections that have |
|-|-|
| `valve pressure` | both words, anywhere |
| `boiler relief valve` | all three, counting the headings that they're under |
| `valve -boiler` | the first word, and that neither have the second nor are under it |
| `calib` | a word that starts like that |
| `"main valve"` | exactly those words, next to each other and in that order |
| `valve -gas -"main valve"` | the first word, but not the second or the phrase |
| `E-02` | that code, since words joined by punctuation are a phrase |
| `"main"-valve` | what `main-valve` finds, since a minus excludes only at the start or after a space |
| `how do I replace the filter` | "replace" and "filter", since small words are skipped |
| `presure` | nothing, but it suggests "pressure" |

| In the list | |
|-|-|
| ↑ ↓ PgUp PgDn | Choose a result, or a page if nothing is typed |
| Enter | Open it |
| Tab | Take the suggestion |
| Esc | Clear the query, or quit if it's empty |

| In a page | |
|-|-|
| n, p or N | Next and previous match |
| Tab, Shift-Tab | Next and previous link |
| Enter or → | Follow the link |
| ← or Backspace | Go back |
| o | Show the outline |
| ↑ ↓ or k j, PgUp PgDn or b Space, Home End or g G | Scroll |
| Esc or / | Return to the search |
| q | Quit |

The outline has the page's headings in order, each indented under its trail. It starts on the section that has the focus, if that's in view, and otherwise on the one at the top of the window.

| In the outline | |
|-|-|
| ↑ ↓ PgUp PgDn | Choose a heading |
| Enter | Go to it as a link would, so ← comes back |
| Esc or o | Return to the page as it was |

## Small words
You can type a question. These words are skipped, in any case:

    a an are do does for how I is my of the to what when where why

A word is small only if it has a space or an end of the query on each side, apart from one `?`, `,` or `.` right after it. So `A-12`, `I/O` and `-the` are read like any others. A capital `A` is never small, since it names things such as pump A.

You get the answer that you would with spaces in a skipped word's place. It draws no correction, and stays in a suggestion as you typed it. The line under the search box names each one:

    1 section  (skipped: how, do, I, the)

A small word is kept:
- While it's the last thing typed, with nothing after it, since it may be the start of "thermostat".
- If the query wants nothing but small words.
- Between quotes, so `"replace the filter"` needs all three words, and `"the"` looks for that one.

## Trails
A section's trail is the headings that it's under: the nearest earlier heading in its page with a smaller level number, then that one's, and so on. Text above the first heading has none, and a file's name is never part of one.

A section is listed when each word or phrase that you ask for is in its own text or in a heading of its trail, and at least one is in its own text. An exclusion rules it out from either place. A phrase never runs from one heading into another, and the bodies of the sections above never count.

A result's row shows its heading, its trail if it has one, with the matches marked, and its file:

    Bearings  Plant › Pump › Motor · plant.md

If that's too wide, the outermost headings give way to "…", but never the nearest. The excerpt and the place where it opens come only from the section's own matches.

## The order
Results come in three groups. The first two open at their headings, and the third at the body's best passage.
1. The section's own heading has everything that you asked for.
2. Its own heading has some of it, and its trail has the rest.
3. All the others.

Two more things are sure, however many words you type and however common they are, for whole words, starts of words and phrases alike:
- Of two sections with the same heading and body, one whose trail has all the terms that the other's has, and more, comes first.
- If two sections, trails included, differ only in that a match has moved from the body into the heading, the one with it in the heading comes first. The heading's being longer by that match doesn't count against it. A move that breaks up another match, as taking "main" out of "main valve" does if you asked for both, doesn't leave the section otherwise the same, and it may then rank lower.

Otherwise a group's order goes by a score of each section's own text, in which rare words, whole words, short headings, short sections and words that are near each other count for more. These are weighed together, so none of them is sure to win. A tie goes to the trail with more of the terms, and then stays in the order of the files.

## Limits
In Markdown:
- A line is a link's definition only if its target has a `.`, `/` or `#` in it. So `[F1]: Help` is shown, but `[F1]: Help.` and `[Mode]: on/off` are hidden. `[care]: care` is text and makes no link, and nor does a definition on the line right under any text.
- A line that starts with tildes opens no fence if more tildes follow its words. So `~~~ Hot surface ~~~` is shown, and so is `~~~ sh file=~/a`. But `~~~ Hot surface` is hidden, and turns what follows into code.
- A `<pre>` or a comment that closes on its first line, never closes or doesn't start a line is read as Markdown, like all other HTML. So a `#` line inside it is a heading.
- Front matter that looks like settings is hidden, even `WARNING: hot` between two `---` lines at the top.
- A leading `>`, `+` or `-` is taken as markup, so `- >= 5 bar` reads "• │ = 5 bar", and `- + terminal` and `- - terminal` both read "• • terminal". Write `\>`, `\+` or `\-` to keep one.
- Stars between Chinese or Japanese characters are emphasis, so `长*宽*高` loses them. `*main valve*s` may show its stars.
- Inside bold or italics, a power that isn't a number, such as `x**n`, may be taken for the end of the emphasis and lose its stars.

In a search:
- An inch mark closes an open quote, so `"1/2" valve"` isn't one phrase, and its last mark opens another quote.
- A number's sign and point are punctuation, so `"-40"` also finds +40, and `3.5` finds "3, 5".
- Raised digits and fractions are part of their word. `m2` finds m², but `102` finds 10², `"main valve"` misses "main valve¹", and `1/2` misses ½.
- A word of under four characters finds longer ones only while it's the last thing typed. That goes for Korean too, as with 펌프 and 펌프를.
- Matches that overlap are visited as one, and open at their start.

## How sure it is
Apart from those on stars and exclusions, the proofs start once a file has been read into a page and the query has been split into terms, each a word or a phrase. They stop before anything is drawn, and they don't rule out a panic.

Below, a block is a heading, a paragraph, a table's cell or a line of code. A term matches where its words are next to each other, in its order, in one block.

Proved:
- **Stars** right after `)`, `]` or `}` are never noted as the start of emphasis. The other rules for stars, and how emphasis is then drawn, are only tested.
- **The index.** All of a page's text is in its sections. The index has each section once, with exactly its words and where each is written. In a block of plain ASCII, the words are the runs of letters and digits, in lower case. In other text, where words end and how they lose their case and accents are only tested.
- **Skipped words.** A skipped word isn't added to what a section has to have, and every other term is kept. A quote is never skipped, and skipping always leaves something to look for. Each skipped word is in the list that ends the line under the search box. The other rules under "Small words" are only tested, including which words are skipped, and that a skipped word excludes nothing and draws no correction.
- **Exclusions.** A query that has no minus at its start or after a space excludes nothing. If it has one, which words it excludes is only tested.
- **What's listed.** A section is listed, once, exactly when it and its trail together match every term that you want and none that you exclude, and it has a match of its own.
- **The three groups** are in order. Each is in order of score, then of how many of your terms the trail has, and then of the files.
- **A fuller trail.** Of two listed sections with the same words in their headings and in their bodies, one whose trail has all the terms that the other's has, and more, comes first.
- **A moved match.** If two listed sections' words differ only in that a match has moved from the body into the heading, the one with it in the heading comes first. Its trail must have every term that the other's has, and the move mustn't break up another match or split a block.
- **The score** comes from the section's own matches, each counted once, and from the passage that adds the most of the query to the heading. That it favors rare words, short headings and so on is only tested.
- **Excerpts.** An excerpt is one continuous piece of its section, with only " · " and "…" added, and has a whole match of at least one term. This relies on the terminal library keeping the text as it styles and wraps it, which is checked on every call. That the excerpt fits and that its match is marked are only tested.
- **Corrections.** A suggestion changes only words that match nothing in the manuals, and each into a whole word that a page has, as it's written there or in lower case. That one is offered, and that it's the nearest, are only tested.
- **Opening.** A result opens its own page, with the focus on a match in its section. Which match it opens at or takes its excerpt from is only tested, so it isn't proved to be the best passage.
- **Hopping.** Every match in an open page is in one of the stops for n and p, and each stop starts at a match. Overlapping matches make one stop. Opening or hopping scrolls the whole stop into view, or its start if it's taller than the window. If its start is in view, a resize keeps it so. Working out which rows a stop is on, and that n and p visit every stop in order, are only tested.
- **The outline** has every heading of the open page, in order, and nothing else. Its indents, where it starts and where Enter goes are only tested.

Enforced as it runs: it can read only the folder that you name, and can't write a file, connect or run a program. Code that would change a file doesn't build.

Only tested, though the rules above depend on them:
- Loading the folder, and reading Markdown and plain text. That decides what's a heading and what text is kept, including every character of a .txt file, a list's fault numbers and the lines of a `<pre>` or a comment.
- Reading the query: its quotes, which words a minus excludes or joins, and which words also find longer ones.
- That the proofs' trail is the one under "Trails". They count a heading if every later one in its page, up to and including the section's own, has a larger level number.
- Links, keys and what reaches the screen.

## The code
| In src/ | |
|-|-|
| folder, plain_text, markdown, nesting, html, inline, pages | Turn files into pages of text, with sections, styles and links |
| words, index, library, trails | Index their words by position, and link each section to its trail |
| query, small_words, lookups, search, scoring, ranking, passages, excerpts, corrections | Answer a query |
| layout, reader, links, outline | Lay out an open page and move around in it |
| app, view, search_view, page_view, outline_view, styles, main | Hold the state, draw it and handle keys |
| slots, counts, moves | Say what the claims mean by a match, a section's counts and a moved match. None of this runs |
| proofs/ | The lemmas |
