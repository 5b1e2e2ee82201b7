# helpsearch

helpsearch finds one paragraph in a folder of manuals, with no connection. It runs in a terminal, ranks the manuals' sections as you type, and opens a page at the passage that matches best. It reads the .md, .markdown and .txt files in the folder and below it, in UTF-8, and never changes them.

## A first search
Build the program, and start it on the sample manuals:

    stet build
    tmp/main sample

Type `how do I replace the filter`. It skips the small words, and lists each section that has the rest, with an excerpt. In a terminal of 80 by 24, you see this:

    Search: how do I replace the filter
    1 section  (skipped: how, do, I, the)
    ────────────────────────────────────────────────────────────────────────────────
    ▌ Replacing the filter  Booster pump: routine care · pump/care.md
    ▌ Replace the filter every 2,000 hours, or sooner if the pressure across it
    ▌ rises above 0.5 bar. · Shut the main valve, and open…

Press Enter, and the page opens at that passage, with "Replace" highlighted. The screen begins like this:

     Booster pump: routine care  pump/care.md                     match 2 of 3 · 97%
    ────────────────────────────────────────────────────────────────────────────────
     Replacing the filter
     ────────────────────

     Replace the filter every 2,000 hours, or sooner if the pressure across it
     rises above 0.5 bar.

Press n for the next match, Esc to search again, or q to quit.

## What's proved, and what's only tested
A *term* is a word or a phrase of your query. A section's *trail* is the headings that it's under. A *block* is a heading, a paragraph, a table's cell or a line of code.

SPEC.md makes three promises, and each is proved:
1. **A phrase matches only where its words are next to each other and in order,** in one block. Reading the quotes that make it a phrase is only tested.
2. **A match in a heading outranks one in the body.** If two listed sections' words differ only in that a match has moved into the heading, that section comes first. Its trail must have every term that the other's has, and the move mustn't break up another match or split a block.
3. **An excerpt is one continuous piece of its section, and has a whole match.** Only " · " and "…" are added. That the terminal library keeps the text as it styles and wraps it is checked on every call. That the excerpt fits and that its match is marked are only tested.

These are proved too:
- **What's listed.** A section is listed, once, exactly when it and its trail together match every term that you want and none that you exclude, and it has a match of its own.
- **The order.** The three groups below are in order, and each goes by score, then by how many terms the trail has, and then by the files. Of two sections with the same words, one whose trail has all the other's terms and more comes first.
- **The score** comes from the section's own matches, each counted once, and from the passage that adds the most to the heading. What it favors is only tested.
- **The index** has each section once, with exactly its words and their places, and no text is outside a section. In plain ASCII, words are the runs of letters and digits, in lower case. Words in other text are only tested.
- **Skipped words** aren't asked of any section, and are listed at the end of the line under the search box. Every other term is kept, a quote is never skipped, and something is always left to look for. The other rules on small words, including which are skipped, are only tested.
- **Exclusions.** A query with no minus at its start or after a space excludes nothing. Which words a minus excludes is only tested.
- **A suggestion** changes only words that match nothing, each into a whole word that a page has. That one is offered, and is the nearest, is only tested.
- **A result opens** its own page, with the focus on a match in its section. That it opens at the best passage, and quotes it, is only tested.
- **Hopping.** Every match in an open page is in one of the stops for n and p, and each stop starts at a match. Opening or hopping scrolls the stop into view, or its start if it's too tall, and a resize keeps that start in view. Finding a stop's rows, and visiting the stops in order, are only tested.
- **The outline** has every heading of the page, in order, and nothing else. Its indents, where it starts and where Enter goes are only tested.
- **Stars** right after `)`, `]` or `}` are never noted as the start of emphasis. The other rules for stars are only tested.

The proofs stop before anything is drawn, and don't rule out a panic. They also depend on jobs that are only tested:
- Loading the folder, and reading Markdown and plain text, decide what's a heading and what text is kept.
- Reading the query decides its terms, and which words also find longer ones.
- The proofs define a trail by the headings' levels, and tests check that this agrees with "Trails" below.

Links, keys and what reaches the screen are only tested as well. The runtime enforces that the program reads only the folder that you name, and can't write a file, connect or run a program.

## Searching
Case, accents and punctuation are ignored. Try these on the sample:

| Type | To find the sections that have |
|-|-|
| `valve pressure` | both words, anywhere |
| `boiler relief valve` | all three, counting their trails |
| `calib` | a word that starts like that |
| `"main valve"` | exactly that phrase |
| `E-02` or `"main"-valve` | that phrase, since punctuation joins words |
| `valve -boiler -"main valve"` | the first word, but not the second or the phrase |
| `presure` | nothing, but it suggests "pressure" |

An unquoted word of four or more characters also finds longer words that start with it. So does any word while it's the last thing typed.

### Keys
| Screen | Key | What it does |
|-|-|-|
| List | ↑ ↓ PgUp PgDn | Chooses a result, or a page if nothing is typed |
| | Enter | Opens it |
| | Tab | Takes the suggestion |
| | Esc | Clears the query, or quits if it's empty |
| Page | n, p or N | Goes to the next or previous match |
| | Tab, Shift-Tab | Goes to the next or previous link |
| | Enter or → | Follows the link |
| | ← or Backspace | Goes back |
| | ↑ ↓ or k j, PgUp PgDn or b Space, Home End or g G | Scrolls |
| | o | Shows the outline |
| | Esc or / | Returns to the search |
| | q | Quits |
| Outline | ↑ ↓ PgUp PgDn | Chooses a heading |
| | Enter | Goes to it as a link would |
| | Esc or o | Returns to the page as it was |

The outline indents each heading under its trail. It starts on the section that has the focus, if that's in view, and otherwise on the one at the top of the window.

### Small words
These words are skipped, in any case, as if you had typed spaces. They draw no correction, and stay in a suggestion as you typed them.

    a an are do does for how I is my of the to what when where why

A word is small only if it has a space or an end of the query on each side, apart from one `?`, `,` or `.` right after it. So `A-12` and `-the` aren't small, and nor is a capital `A`, which names things such as pump A. A small word is kept between quotes, while it's the last thing typed, or if the query wants nothing else.

### Trails
A trail is the nearest earlier heading in the page with a smaller level number, then that one's, and so on. A file's name is never part of it. A term counts, or excludes, if it's in a section's own text or in one heading of its trail. The excerpt and the place where it opens come only from its own matches.

A result's row shows its heading, any trail and its file, with the matches marked. If that's too wide, the outermost headings give way to "…", but never the nearest.

### The order
Results come in three groups. The first two open at their headings, and the third at the body's best passage.
1. The section's own heading has every term.
2. Its own heading has some of them, and its trail has the rest.
3. It needs its body.

Within a group, each section's own text gets a score. Rare words, whole words, short headings, short sections and words that are near each other count for more. These are weighed together, so none of them is sure to win.

## How files are read
A .md or .markdown file is Markdown. A list's number of three digits or more is a *fault number*: it's shown as written, never counted up, and searched as its item's first word. From a line that starts with `<!--` or any `<pre>` tag, in any case, through the later line that closes it, every line is shown and searched as code.

A .txt file keeps each line on a row of its own, which wraps if it's too wide. A paragraph runs to a blank line or a heading. Its only markup is a heading: a line that has a word, has no such line right above it, and is underlined by three or more `=`, `-` or `~`, for levels one to three.

## Limits
Two million words take about a second and 120 MB to load, and a key then takes up to about a tenth of a second.

In Markdown:
- A line defines a link only if its target has a `.`, `/` or `#` in it, and it isn't right under any text. So `[F1]: Help` is shown, but `[F1]: Help.` and `[Mode]: on/off` are hidden.
- Tildes open no fence if more tildes follow their words. So `~~~ Hot surface ~~~` and `~~~ sh file=~/a` are shown, but `~~~ Hot surface` is hidden, and turns what follows into code.
- A `<pre>` or a comment that closes on its first line, never closes or doesn't start a line is read as Markdown, like other HTML. So a `#` line inside it is a heading.
- Front matter is hidden, even `WARNING: hot` between two `---` lines at the top.
- A leading `>`, `+` or `-` is markup, so `- >= 5 bar` reads "• │ = 5 bar". Write `\>`, `\+` or `\-` to keep one.
- `*see this*[1]` shows its stars, and `*main valve*s` may too.
- `长*宽*高` loses its stars, since between Chinese or Japanese characters they're emphasis. Inside bold or italics, a power that isn't a number, such as `x**n`, may lose them too.

In a search:
- A code such as `E102` may draw another code, such as "e101", as its suggestion.
- An inch mark closes an open quote, so `"1/2" valve"` isn't one phrase.
- A number's sign and point are punctuation, so `"-40"` also finds +40, and `3.5` finds "3, 5".
- Raised digits and fractions are part of their word. `m2` finds m², but `102` finds 10², `"main valve"` misses "main valve¹", and `1/2` misses ½.
- A short Korean word, such as 펌프, finds 펌프를 only while it's the last thing typed.
- Matches that overlap are visited as one, and open at their start.

## The code
| In src/ | What they do |
|-|-|
| folder, source_lines, plain_text, markdown, pages | Turn files into pages of text, with sections, styles and links |
| line_kinds, nesting, html | Decide what a line of Markdown is, and what it's inside |
| inline, emphasis | Read the markup inside a block |
| words, index, library, trails | Index the words by position, and link each section to its trail |
| query, small_words | Read a query |
| lookups, search, scoring, ranking, passages, excerpts, corrections | Answer it |
| layout, reader, links, outline | Lay out an open page and move around in it |
| main, app, view | Start up, hold the state and choose the screen |
| search_view, page_view, outline_view | Draw the three screens and handle their keys |
| result_title, excerpt_view, list_rows, styles | Draw the screens' parts |
| slots, counts, moves, ordering | Say what the claims mean by a match, a section's counts, a moved match and the order. None of this runs |
| proofs/ | Hold the lemmas |

A rule's tests are in the .tests file beside the module that decides it. helpers.tests builds libraries and generated text, screens.tests presses keys and reads the screen, and readme.tests runs the example above. The scripts in test/ run the built program. NOTES.md has the rules that must always hold, and the finest ones.
