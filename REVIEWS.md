# Reviews

## 2027-01-06, at 2ab709e
Three bugs, all in reading Markdown. I found none in skipping small words.

### What I tried
All of it was on the built program, in a terminal.
- The ticket's seven cases, and questions with odd spaces, marks, quotes, typos and pasted lines.
- 420 random queries on generated .md and .txt files. The number of sections and the skipped words always agreed with a separate model. A match was in view after each of 448 hops, mixed with resizing, scrolling and the outline.
- Lists, tables, formulas and HTML that resemble other markup, and words in seven scripts.
- Symbolic links, a pipe, odd file names, a file that's empty, cut short or removed while in use, and no terminal.
- Two million words, which loaded in 0.7 s, and twelve huge or awkward pages, each in under 0.5 s.

### Bugs, worst first
**1. An empty `-` bullet turns the item above it into a heading.**

```
# Pump
## Service
- Shut the valve
- Drain the bowl
-
- Fit the gasket
### Torque
Use 12 Nm.
```

- Right: `valve gasket` lists Service, and `service torque` and `torque -bowl` each list Torque. The page has three headings, since NOTES.md says that a marker with no text "is read as ordinary text". The same list with `*` gives those answers.
- Seen: all three say "No section matches." "Drain the bowl" is underlined and is in the outline, and Torque's trail is "Pump › Drain the bowl". A space after the `-` makes no difference.

**2. A `#` line inside HTML becomes a heading, and takes over the later sections' trails.**

```
# Pump
## Reset

<pre>
# ctl stop
# ctl clear
</pre>

Wait for the green lamp.
## Bearings
Grease monthly.
```

- Right: `reset lamp` lists Reset, `pump bearings` lists Bearings, and the commands keep their `#` prompts. NOTES.md says that "HTML is shown as written".
- Seen: both say "No section matches." Each command loses its `#` and is a top heading, and Bearings' trail is "ctl clear". A `# Old title` between the lines `<!--` and `-->` does the same.

**3. Times signs and powers after a square bracket vanish.** Each of these is a paragraph of its own:

| Written | Seen |
|-|-|
| `Power = [flow]*[head]*[density]` | `Power = [flow][head][density]` |
| `Power is V[1]*I*3.` | `Power is V[1]I3.` |
| `Length is a[i]**2 + b[i]**2.` | `Length is a[i]2 + b[i]2.` |

- Right: each is shown as written. NOTES.md says that a times sign or a power "between two words, numbers or brackets" doesn't start or end emphasis. `(flow)*(head)*(density)` and `a(i)**2 + b(i)**2` do stay as they are.

### For the owner to decide
These follow the ticket, a stated limit or ordinary Markdown, but could hurt a user. I saw each.

Searching:
- **A question that ends in a small word needs its `?`.** In the sample, `what is the vent plug for` finds nothing, and with `?` it finds Priming. `how do I prime the pump how` finds nothing for lack of "how", while the line names "how" as skipped.
- **A small word may be a name.** `Class I wiring` lists "Class II wiring" above "Class I wiring", and `DO 3` lists "DI 3" above "DO 3", if the file has them in that order. The line does name the skipped word, and `"DO" 3` works.
- **A page's title looks like a trail.** In the ticket's parts.md, a row reads "Pump A  Boiler · parts.md", though Pump A isn't under Boiler.
- **An inch mark inside a quote closes it.** `"1/2" valve" -gas` then lists only the section that has "gas".
- **Signs and raised digits.** `"-40"` finds +40, `3.5` finds "3, 5", `102` finds 10², and `1/2` misses ½.
- **Overlapping matches.** `"00 00" pump`, on 5,000 "00" and then "pump", shows "pump" in its excerpt but opens with it off the screen.

Reading:
- **Some text is hidden with no warning, and can't be found:** `WARNING: hot` between two `---` lines at the top, `[F1]: Help.`, `[Mode]: on/off` and `~~~ Hot surface`. The last also turns the headings after it into code.
- **Markdown takes signs that carry meaning.** `- + terminal: red` and `- - terminal: black` both start "• • terminal". `- >= 5 bar: run` reads "• │ = 5 bar: run", `192.168.*.*` reads "192.168..", and `长*宽*高` loses its stars.
- **A file whose lines end in CR alone is one line.** Its headings are lost, and a phrase can cross its paragraphs.
