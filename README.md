# helpsearch

Searches a folder of manuals as you type, with no connection. It ranks their sections, shows an excerpt of each, and opens the page at the passage that matches best.

    stet build
    tmp/main sample

It reads the .md, .markdown and .txt files in the folder and below it, as Markdown in UTF-8. Two million words take about a second and 120 MB to load, and a key then takes up to about a tenth of a second.

## Searching
Case, accents and punctuation are ignored. Try these on the sample:

| Type | To find the sections that have |
|-|-|
| `valve pressure` | both words, anywhere |
| `calib` | a word that starts like that |
| `"main valve"` | exactly those words, next to each other and in that order |
| `valve -gas -"main valve"` | the first word, but not the second or the phrase |
| `E-02` | that code, since words joined by punctuation are a phrase |
| `presure` | nothing, but it suggests "pressure" |

| In the list | |
|-|-|
| ↑ ↓ PgUp PgDn | Choose a result, or a page if nothing is typed |
| Enter | Open it |
| Tab | Take the suggestion |
| Esc | Clear the query, or quit if it's empty |

| In a page | |
|-|-|
| n, p or N | Next and previous match |
| Tab, Shift-Tab | Next and previous link |
| Enter or → | Follow the link |
| ← or Backspace | Go back |
| ↑ ↓ or k j, PgUp PgDn or b Space, Home End or g G | Scroll |
| Esc or / | Return to the search |
| q | Quit |

## The order
Two things are sure, however many words you type and however common they are, for whole words, starts of words and phrases alike:
1. A section whose heading has everything that you asked for comes before every section whose heading lacks some of it.
2. If two sections differ only in that a match has moved from the body into the heading, the one with it in the heading comes first. The heading's being longer by that match doesn't count against it. This leaves out a move that breaks up another match, as taking "main" out of "main valve" does if you asked for both.

Otherwise the order goes by a score, in which rare words, whole words, short headings, short sections and words that are near each other count for more. These are weighed together, so none of them is sure to win. Ties stay in the order of the files.

## How sure it is
Proved:
- The index finds a phrase wherever its words are adjacent and in order, and nowhere else. Splitting pages and queries into words, and giving the index those words, are only tested.
- If the query looks for anything, a section is listed exactly when the index has every wanted phrase in it and no excluded one.
- The sections whose heading has every wanted phrase, according to the index, come before all the others. Each of the two groups is in order of score, and then of the sections' places in the index.
- A section scores more than another if it has more of one wanted phrase in its heading and is no worse otherwise. That means that each phrase has more in its heading, or the same there and no less in its body; that it has no more unmatched words in its heading and is no longer; and that the other phrases, weighed by rarity, are no less near each other. That moving a match in a page gives such counts is only tested, so the second rule of the order is proved for the score and tested for whole pages.
- An excerpt is one continuous piece of the section that it's cut from, and holds the whole match that it's cut around. That the match lies in that section is checked on every call. Choosing the match and drawing the excerpt are only tested.
- After you open a result or hop, the row on which the match starts is among those scrolled into view. Working out that row and drawing it are only tested.

Enforced as it runs: it can read only the folder that you name, and can't write a file, connect or run a program.

Only tested: reading Markdown, choosing the best passage, suggestions, links, loading and the screens.

## The code
| In src/ | |
|-|-|
| folder, markdown, nesting, inline, pages | Turn files into pages of plain text, with sections, styles and links |
| words, index, library | Index their words by position |
| query, search, ranking, passages, excerpts, corrections | Answer a query. proofs/ has the ranking's lemmas |
| layout, reader, links | Lay out an open page and move around in it |
| app, view, search_view, page_view, styles, main | Hold the state, draw it and handle keys |
