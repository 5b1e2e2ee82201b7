# helpsearch

Searches a folder of manuals as you type, with no connection. It ranks their sections, shows an excerpt of each, and opens the page at the passage that matches best.

    stet build
    tmp/main sample

It reads the .md, .markdown and .txt files in the folder and below it, as Markdown in UTF-8. Two million words take about a second and 120 MB to load, and a key then takes up to about a tenth of a second.

## Searching
Case, accents and punctuation are ignored. Try these on the sample:

| Type | To find the sections that have |
|-|-|
| `valve pressure` | both words, anywhere |
| `calib` | a word that starts like that |
| `"main valve"` | exactly those words, next to each other and in that order |
| `valve -gas -"main valve"` | the first word, but not the second or the phrase |
| `E-02` | that code, since words joined by punctuation are a phrase |
| `presure` | nothing, but it suggests "pressure" |

| In the list | |
|-|-|
| ↑ ↓ PgUp PgDn | Choose a result, or a page if nothing is typed |
| Enter | Open it |
| Tab | Take the suggestion |
| Esc | Clear the query, or quit if it's empty |

| In a page | |
|-|-|
| n, p or N | Next and previous match |
| Tab, Shift-Tab | Next and previous link |
| Enter or → | Follow the link |
| ← or Backspace | Go back |
| ↑ ↓ or k j, PgUp PgDn or b Space, Home End or g G | Scroll |
| Esc or / | Return to the search |
| q | Quit |

## How sure it is
Proved:
- The index finds a phrase wherever its words are adjacent and in order, and nowhere else. Splitting pages and queries into words, and giving the index those words, are only tested.
- If the query looks for anything, a section is listed exactly when the index has every wanted phrase in it and no excluded one, and the list is in order of score.
- Other things being equal, a match scores more in a heading than in the body, and for a query of one word or phrase, no number of matches in a body beats one in a heading. Counting a section's matches for its score is only tested.
- An excerpt is one continuous piece of the section that it's cut from, and holds the whole match that it's cut around. That the match lies in that section is checked on every call. Choosing the match and drawing the excerpt are only tested.
- After you open a result or hop, the row on which the match starts is among those scrolled into view. Working out that row and drawing it are only tested.

Enforced as it runs: it can read only the folder that you name, and can't write a file, connect or run a program.

Only tested: reading Markdown, choosing the best passage, suggestions, links, loading and the screens.

## The code
| In src/ | |
|-|-|
| folder, markdown, nesting, inline, pages | Turn files into pages of plain text, with sections, styles and links |
| words, index, library | Index their words by position |
| query, search, ranking, passages, excerpts, corrections | Answer a query |
| layout, reader, links | Lay out an open page and move around in it |
| app, view, search_view, page_view, styles, main | Hold the state, draw it and handle keys |
