# Reviews

## 2027-01-06, at 2ab709e
Three bugs, all in reading Markdown. I found none in skipping small words.

### What I tried
All of it was on the built program, in a terminal.
- The ticket's seven cases, and questions with odd spaces, marks, quotes, typos and pasted lines.
- 420 random queries on generated .md and .txt files. The number of sections and the skipped words always agreed with a separate model. A match was in view after each of 448 hops, mixed with resizing, scrolling and the outline.
- Lists, tables, formulas and HTML that resemble other markup, and words in seven scripts.
- Symbolic links, a pipe, odd file names, a file that's empty, cut short or removed while in use, and no terminal.
- Two million words, which loaded in 0.7 s, and twelve huge or awkward pages, each in under 0.5 s.

### Bugs, worst first
**1. An empty `-` bullet turns the item above it into a heading.**

```
# Pump
## Service
- Shut the valve
- Drain the bowl
-
- Fit the gasket
### Torque
Use 12 Nm.
```

- Right: `valve gasket` lists Service, and `service torque` and `torque -bowl` each list Torque. The page has three headings, since NOTES.md says that a marker with no text "is read as ordinary text". The same list with `*` gives those answers.
- Seen: all three say "No section matches." "Drain the bowl" is underlined and is in the outline, and Torque's trail is "Pump › Drain the bowl". A space after the `-` makes no difference.

**2. A `#` line inside HTML becomes a heading, and takes over the later sections' trails.**

```
# Pump
## Reset

<pre>
# ctl stop
# ctl clear
</pre>

Wait for the green lamp.
## Bearings
Grease monthly.
```

- Right: `reset lamp` lists Reset, `pump bearings` lists Bearings, and the commands keep their `#` prompts. NOTES.md says that "HTML is shown as written".
- Seen: both say "No section matches." Each command loses its `#` and is a top heading, and Bearings' trail is "ctl clear". A `# Old title` between the lines `<!--` and `-->` does the same.

**3. Times signs and powers after a square bracket vanish.** Each of these is a paragraph of its own:

| Written | Seen |
|-|-|
| `Power = [flow]*[head]*[density]` | `Power = [flow][head][density]` |
| `Power is V[1]*I*3.` | `Power is V[1]I3.` |
| `Length is a[i]**2 + b[i]**2.` | `Length is a[i]2 + b[i]2.` |

- Right: each is shown as written. NOTES.md says that a times sign or a power "between two words, numbers or brackets" doesn't start or end emphasis. `(flow)*(head)*(density)` and `a(i)**2 + b(i)**2` do stay as they are.

### For the owner to decide
These follow the ticket, a stated limit or ordinary Markdown, but could hurt a user. I saw each.

Searching:
- **A question that ends in a small word needs its `?`.** In the sample, `what is the vent plug for` finds nothing, and with `?` it finds Priming. `how do I prime the pump how` finds nothing for lack of "how", while the line names "how" as skipped.
- **A small word may be a name.** `Class I wiring` lists "Class II wiring" above "Class I wiring", and `DO 3` lists "DI 3" above "DO 3", if the file has them in that order. The line does name the skipped word, and `"DO" 3` works.
- **A page's title looks like a trail.** In the ticket's parts.md, a row reads "Pump A  Boiler · parts.md", though Pump A isn't under Boiler.
- **An inch mark inside a quote closes it.** `"1/2" valve" -gas` then lists only the section that has "gas".
- **Signs and raised digits.** `"-40"` finds +40, `3.5` finds "3, 5", `102` finds 10², and `1/2` misses ½.
- **Overlapping matches.** `"00 00" pump`, on 5,000 "00" and then "pump", shows "pump" in its excerpt but opens with it off the screen.

Reading:
- **Some text is hidden with no warning, and can't be found:** `WARNING: hot` between two `---` lines at the top, `[F1]: Help.`, `[Mode]: on/off` and `~~~ Hot surface`. The last also turns the headings after it into code.
- **Markdown takes signs that carry meaning.** `- + terminal: red` and `- - terminal: black` both start "• • terminal". `- >= 5 bar: run` reads "• │ = 5 bar: run", `192.168.*.*` reads "192.168..", and `长*宽*高` loses its stars.
- **A file whose lines end in CR alone is one line.** Its headings are lost, and a phrase can cross its paragraphs.

## 2027-01-06, a second review, at 85491be
Three more bugs: one in reading the query, and two in reading Markdown. The code hasn't changed since the review above.

### What I tried
All of it was on the built program, in a terminal.
- Queries copied from a manual's own text, with quotes, units, apostrophes and letters such as ł and ı.
- 300 random words against a separate model of corrections. All 114 suggestions were a nearest word, and none was missing.
- 40 random .txt files and 40 ragged tables, with wide characters, on 12 to 80 columns. No character was lost.
- Links, anchors, going back, one manual inside another, and drawings and formulas that resemble markup.
- Keys that arrive together, tiny screens, Ctrl-Z with a resize before `fg`, Ctrl-C and SIGTERM.
- 50,000 files, 300,000 sections and a table of 400,000 parts. Each loaded in under a second, and the slowest query averaged under 0.2 s a key.

### Bugs, worst first
**1. A hyphen right after a closing quote excludes the word that's wanted.**

```
# Pump
## Seal
Fit a new "O"-ring.
## Switch
Turn it to O.
```

- Right: `"O"-ring`, typed as the manual writes it, lists Seal, as `O-ring` does. The hyphen is in the middle of a word, and NOTES.md says that "only a single leading minus excludes".
- Seen: it lists Switch alone, with no warning, just as `"O" -ring` does. So does `“O”-ring`. The manual's own sentence, `Fit a new "O"-ring.`, gives "No section matches."

**2. A power vanishes if its exponent doesn't start with a digit.** Unlike bug 3 of the first review, this needs no square bracket. Each of these is a paragraph of its own:

| Written | Seen |
|-|-|
| `Flow = (p1-p2)**(1/2) + (p3-p4)**(1/2)` | `Flow = (p1-p2)(1/2) + (p3-p4)(1/2)` |
| `(1+r)**n / ((1+r)**n - 1)` | `(1+r)n / ((1+r)n - 1)` |
| `(a)**-1 + (b)**-1` | `(a)-1 + (b)-1` |
| `(a)**.5 + (b)**.5` | `(a).5 + (b).5` |
| `**Keep below 10**-3 mbar**` | `Keep below 10-3 mbar**` |

- Right: the first four are shown as written, and the last reads `Keep below 10**-3 mbar`. NOTES.md says that a power "between two words, numbers or brackets" doesn't start or end emphasis. `(a)**2 + (b)**2` and `**Keep below 10**3 mbar**` do keep their powers.

**3. A drawing of bars and dashes under a sentence is dropped, and splits the sentence.**

```
# Relay
This is a normally
open contact:
--| |--
```

- Right: the symbol is shown, and `"normally open"` lists Relay, since a phrase may cross a wrapped line. That's what happens with `--|/|--`. This is no table: the line above has no bar, and the symbol's middle "cell" has no dash. Neither NOTES.md nor README.md names it among what's hidden.
- Seen: the symbol is gone, "open contact:" is bold on a row of its own, and the query gives "No section matches." `|---| |---|` does the same.

### For the owner to decide
These follow the rules or ordinary Markdown, or I couldn't show that they don't, but they could hurt a user. I saw each.

Searching:
- **A code or a rating is corrected to a different one.** `E102` offers "e101", and `240V` offers "230v". Only bare digits count as a number.
- **A unit has to be written as in the manual.** `12 Nm` misses "12Nm", and `20°C` misses "20℃", with no suggestion.
- **A contraction isn't small.** `what's the seal` finds nothing, though there's a section called Seal.

Links:
- **Anchors that collide.** With the headings Fan 1, Fan, Fan and Fan, `#fan-1` opens the first and `#fan-2` the fourth, so no link reaches the third. `#co-sensor` doesn't find "CO₂ sensor". I believe that GitHub calls the third `fan-2`, and drops the ₂, but I couldn't check that here.
- **One manual inside another.** In boiler/index.md, a link to `/safety.md` opens the top folder's page with no warning, though boiler/ has its own.
- **Some links that work on a web site don't.** `old` doesn't find old.markdown, and neither `{#name}` nor `<a name="x">` makes an anchor. Each does say that it failed.

Reading:
- **A table can fall apart.** Right under `1. Tighten:`, with no indent or blank line, only its header is a table. Its rows run together as `| M6 | 10 | | M8 | 25 |`, which `"10 M8"` matches. A header `# | Part` becomes a top heading, and takes over the later trails.
- **Codes right under a sentence aren't a list.** They read "The codes are: 101. Overheat 102. Low oil".
- **Markdown takes more signs.** `__init__.py` reads "init.py", `___/___/___` reads `//___`, and `DI[1]` reads "DI1" if the page defines a link `[1]`.
- **A screen of three rows or fewer** shows none of a page, though it says "match 3 of 15".
