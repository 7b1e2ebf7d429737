# Reviews

## 2027-01-09, of cc802c8

### What was tried

All of it was on the built page, in Chromium.

- 150 generated guides, with outlines that were random, finished, rebuilt or had a question taken
  out, against a separate model written from README.md. Every lead, backup line, score, count of
  branches, tick, reason and heading agreed, and no tree was lost.
- The sample in all four seasons. Moves, double clicks, Ctrl+Z in a form, changes to earlier
  entries, two tabs, full storage, odd names and labels, and files that were cut short or doubled.
- A PDF of 206 questions, and finishing keys of up to 400 species. On generated guides of up to 200,
  taking out a question, borrowing an outline and removing a trait. None took much over 2 s.

### Bugs, worst first

**1. A state that's removed and typed back before saving is erased from every species, silently.**

- *Input:* in the sample, rebuild the summer key. Under Traits, edit Bark, and press the × beside
  "scaly". Press Add a state, type "scaly", and Save. The form reads just as it did when it opened.
  That's how she'd mend a slip without losing her other changes, or move a state to the end.
- *Right answer:* Bark has the same five states, so the species keep their records and the key stays
  as it was. At the least, she's told what saving erases, as she is when a question is left out.
- *What it did:* there's no message, and seven species lose "scaly". Four become unknown, and Red
  maple, Black birch and Eastern hemlock keep only their other state. "scaly" also moves from lead
  1a to 1b. In Try it, a red maple (scaly, broad and deciduous, opposite, lobed) ended at "Red maple"
  before, and now ends at "You've found it: Sugar maple". The scores on Write the key do drop, but
  don't say why. Undo restores it, until the page is reloaded.

**2. The handout's list of trees puts a name with an accent out of order.** This one is small.

- *Input:* in the sample, add the species "Épicéa", and go to Print.
- *Right answer:* "The trees" is alphabetical, so it belongs after Eastern hemlock, where a visitor
  who has reached that name will look.
- *What it did:* it's last, after White pine. So were "Érable à sucre" and "ʻŌhiʻa".

### For the owner to decide

These are gaps in what's promised. Each was seen, and could hurt a user.

- **A trait that doesn't apply is treated as unknown, so a visitor can be stuck.** Finish the
  sample's key, and move Needles to the start. Question 1 is then "Needles in fives" or "in pairs,
  single or scale-like", which nobody can answer for the 14 broadleaved trees. The page gives no
  warning, and still counts 16 of 18 as always named. Finishing can do it too: with a pine, a hemlock
  and an oak of the same bark, it asked about the oak's needles. Should "doesn't apply" be recorded
  apart from "unknown"?
- **A tick can take away a backup, and nothing says so.** Take an oak and an elm, one question about
  Fruit (marked, all year), and Leaves (not in winter) as its backup. Ticking Winter turns the line
  into "Nothing to see? Try both.", for summer's visitors too. The third score still says 2 of 2,
  though that handout names neither without fruit. This is README.md's open question.
- **A visitor who takes a backup and then finds a fruit can meet a question where nothing fits.** A
  beech recorded with "nut or winged" fruit was sent by its bark to "acorn" or "nut". With a winged
  one there's no way on, and the paper doesn't say to go back or to keep using the backups.
- **Finishing is refused outright on a patchy guide.** With 80 species and 20 traits, 30% of the
  records unknown and many variable, it would pass 500 questions, so it adds none. With 60 species
  it fit, but took up to 449.
- **The warning on labels that read alike goes only by commas and "or".** "red/brown" beside "red"
  gets none, and "under 2,5 cm" beside "over 2,5 cm" gets a false one.
- **Two tabs that save in the same instant lose one change,** with no message. At 20 ms apart, both
  were kept, so one person is unlikely to meet it.
- **The browser's own Print isn't always the key alone.** With Guide open it gives that dialog, and
  the warning that a saved guide couldn't be read is printed above the heading.
